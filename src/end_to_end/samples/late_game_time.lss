<?xml version="1.0" encoding="UTF-8"?>
<Run version="1.7.0">
  <Offset>00:00:00</Offset>
  <AttemptHistory>
    <Attempt id="1" started="12/31/2026 23:56:00" ended="12/31/2026 23:56:40" />
    <Attempt id="2" started="12/31/2026 23:56:55" ended="12/31/2026 23:58:55"><RealTime>00:02:00</RealTime></Attempt>
    <Attempt id="3" started="12/31/2026 23:59:10" ended="01/01/2027 00:01:10"><RealTime>00:02:00</RealTime></Attempt>
    <Attempt id="4" started="01/01/2027 00:01:25" ended="01/01/2027 00:01:55" />
    <Attempt id="5" started="01/01/2027 00:02:10" ended="01/01/2027 00:03:40" />
    <Attempt id="6" started="01/01/2027 00:03:55" ended="01/01/2027 00:05:55"><RealTime>00:02:00</RealTime></Attempt>
    <Attempt id="7" started="01/01/2027 00:06:10" ended="01/01/2027 00:08:10"><RealTime>00:02:00</RealTime></Attempt>
    <Attempt id="8" started="01/01/2027 00:08:25" ended="01/01/2027 00:08:55" />
    <Attempt id="9" started="01/01/2027 00:09:10" ended="01/01/2027 00:10:40" />
    <Attempt id="10" started="01/01/2027 00:10:55" ended="01/01/2027 00:12:55"><RealTime>00:02:00</RealTime><GameTime>00:02:00</GameTime></Attempt>
    <Attempt id="11" started="01/01/2027 00:13:10" ended="01/01/2027 00:15:10"><RealTime>00:02:00</RealTime><GameTime>00:02:00</GameTime></Attempt>
    <Attempt id="12" started="01/01/2027 00:15:25" ended="01/01/2027 00:15:55" />
    <Attempt id="13" started="01/01/2027 00:16:10" ended="01/01/2027 00:17:40" />
  </AttemptHistory>
  <Segments>
    <Segment>
      <Name>Forest</Name>
      <SplitTimes><SplitTime name="Personal Best" /></SplitTimes>
      <SegmentHistory>
        <Time id="2"><RealTime>00:01:00</RealTime></Time>
        <Time id="3"><RealTime>00:01:00</RealTime></Time>
        <Time id="5"><RealTime>00:01:00</RealTime></Time>
        <Time id="6"><RealTime>00:01:00</RealTime></Time>
        <Time id="7"><RealTime>00:01:00</RealTime></Time>
        <Time id="9"><RealTime>00:01:00</RealTime></Time>
        <Time id="10"><RealTime>00:01:00</RealTime><GameTime>00:01:00</GameTime></Time>
        <Time id="11"><RealTime>00:01:00</RealTime><GameTime>00:01:00</GameTime></Time>
        <Time id="13"><RealTime>00:01:00</RealTime><GameTime>00:01:00</GameTime></Time>
      </SegmentHistory>
    </Segment>
    <Segment>
      <Name>Mines</Name>
      <SplitTimes><SplitTime name="Personal Best" /></SplitTimes>
      <SegmentHistory>
        <Time id="2"><RealTime>00:01:00</RealTime></Time>
        <Time id="3"><RealTime>00:01:00</RealTime></Time>
        <Time id="6"><RealTime>00:01:00</RealTime></Time>
        <Time id="7"><RealTime>00:01:00</RealTime></Time>
        <Time id="10"><RealTime>00:01:00</RealTime><GameTime>00:01:00</GameTime></Time>
        <Time id="11"><RealTime>00:01:00</RealTime><GameTime>00:01:00</GameTime></Time>
      </SegmentHistory>
    </Segment>
  </Segments>
</Run>
