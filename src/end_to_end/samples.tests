// The files that the tests in this folder give to the command.
pub const cave_and_boss = "Cave: 10 20\nBoss: 100 110\n"
pub const close_call = "Cave: 600 1200\nBoss: 6060 6660\n"

pub const added_split: Str = embed "samples/added_split.lss"
pub const bad_game_time: Str = embed "samples/bad_game_time.lss"
pub const bad_time: Str = embed "samples/bad_time.lss"
pub const credits: Str = embed "samples/credits.lss"
pub const deleted_times: Str = embed "samples/deleted_times.lss"
pub const late_game_time: Str = embed "samples/late_game_time.lss"
pub const late_timer: Str = embed "samples/late_timer.lss"
pub const load_split: Str = embed "samples/load_split.lss"
pub const loads: Str = embed "samples/loads.lss"
pub const loads_one_run: Str = embed "samples/loads_one_run.lss"
pub const loads_skips: Str = embed "samples/loads_skips.lss"
pub const no_best: Str = embed "samples/no_best.lss"
pub const no_game_best: Str = embed "samples/no_game_best.lss"
pub const no_game_times: Str = embed "samples/no_game_times.lss"
pub const no_play: Str = embed "samples/no_play.lss"
pub const odd_names: Str = embed "samples/odd_names.lss"
pub const offset_and_loads: Str = embed "samples/offset_and_loads.lss"
pub const offset_past_target: Str = embed "samples/offset_past_target.lss"
pub const offset_too_slow: Str = embed "samples/offset_too_slow.lss"
pub const one_run: Str = embed "samples/one_run.lss"
pub const one_skip: Str = embed "samples/one_skip.lss"
pub const patchy_game_time: Str = embed "samples/patchy_game_time.lss"
pub const resets: Str = embed "samples/resets.lss"
pub const skips: Str = embed "samples/skips.lss"
pub const slump: Str = embed "samples/slump.lss"
pub const whole_file: Str = embed "samples/whole_file.lss"

// A time as it's written in a LiveSplit file.
pub fn real_only(time: Str) -> Text { "<RealTime>{time}</RealTime>" }
pub fn game_only(time: Str) -> Text { "<GameTime>{time}</GameTime>" }
pub fn both_clocks(real: Str, game: Str) -> Text { real_only(real) + game_only(game) }
