<?xml version="1.0" encoding="UTF-8"?>
<Run version="1.7.0">
  <Offset>00:00:00</Offset>
  <AttemptHistory>
    <Attempt id="1" started="12/31/2026 23:56:00" ended="12/31/2026 23:58:10"><RealTime>00:02:10</RealTime></Attempt>
    <Attempt id="2" started="12/31/2026 23:58:25" ended="12/31/2026 23:58:35" />
    <Attempt id="3" started="12/31/2026 23:58:50" ended="01/01/2027 00:01:01"><RealTime>00:02:11</RealTime><GameTime>00:02:01</GameTime></Attempt>
    <Attempt id="4" started="01/01/2027 00:01:16" ended="01/01/2027 00:02:42" />
    <Attempt id="5" started="01/01/2027 00:02:57" ended="01/01/2027 00:04:29" />
    <Attempt id="6" started="01/01/2027 00:04:44" ended="01/01/2027 00:05:19" />
    <Attempt id="7" started="01/01/2027 00:05:34" ended="01/01/2027 00:07:44"><RealTime>00:02:10</RealTime></Attempt>
    <Attempt id="8" started="01/01/2027 00:07:59" ended="01/01/2027 00:09:43" />
    <Attempt id="9" started="01/01/2027 00:09:58" ended="01/01/2027 00:12:07"><RealTime>00:02:09</RealTime><GameTime>00:01:59</GameTime></Attempt>
    <Attempt id="10" started="01/01/2027 00:12:22" ended="01/01/2027 00:13:07" />
  </AttemptHistory>
  <Segments>
    <Segment>
      <Name>Forest</Name>
      <SplitTimes><SplitTime name="Personal Best" /></SplitTimes>
      <SegmentHistory>
        <Time id="1"><RealTime>00:01:05</RealTime></Time>
        <Time id="3"><RealTime>00:01:05</RealTime><GameTime>00:01:00</GameTime></Time>
        <Time id="4"><RealTime>00:01:06</RealTime><GameTime>00:01:01</GameTime></Time>
        <Time id="5"><RealTime>00:01:07</RealTime></Time>
        <Time id="7"><RealTime>00:01:05</RealTime></Time>
        <Time id="8"><RealTime>00:01:04</RealTime></Time>
        <Time id="9"><RealTime>00:01:04</RealTime><GameTime>00:00:59</GameTime></Time>
      </SegmentHistory>
    </Segment>
    <Segment>
      <Name>Mines</Name>
      <SplitTimes><SplitTime name="Personal Best" /></SplitTimes>
      <SegmentHistory>
        <Time id="1"><RealTime>00:01:05</RealTime></Time>
        <Time id="3"><RealTime>00:01:06</RealTime><GameTime>00:01:01</GameTime></Time>
        <Time id="7"><RealTime>00:01:05</RealTime></Time>
        <Time id="9"><RealTime>00:01:05</RealTime><GameTime>00:01:00</GameTime></Time>
      </SegmentHistory>
    </Segment>
  </Segments>
</Run>
