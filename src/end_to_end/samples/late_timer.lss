<?xml version="1.0" encoding="UTF-8"?>
<Run version="1.7.0">
  <Offset>00:02:00</Offset>
  <AttemptHistory>
    <Attempt id="1" started="12/31/2026 23:56:00" ended="12/31/2026 23:58:00"><RealTime>00:04:00</RealTime></Attempt>
    <Attempt id="2" started="12/31/2026 23:58:15" ended="01/01/2027 00:00:15"><RealTime>00:04:00</RealTime></Attempt>
    <Attempt id="3" started="01/01/2027 00:00:30" ended="01/01/2027 00:02:30"><RealTime>00:04:00</RealTime></Attempt>
    <Attempt id="4" started="01/01/2027 00:02:45" ended="01/01/2027 00:04:45"><RealTime>00:04:00</RealTime></Attempt>
    <Attempt id="5" started="01/01/2027 00:05:00" ended="01/01/2027 00:05:01" />
  </AttemptHistory>
  <Segments>
    <Segment>
      <Name>Forest</Name>
      <SplitTimes><SplitTime name="Personal Best" /></SplitTimes>
      <SegmentHistory>
        <Time id="1"><RealTime>00:03:00</RealTime></Time>
        <Time id="2"><RealTime>00:03:00</RealTime></Time>
        <Time id="3"><RealTime>00:03:00</RealTime></Time>
        <Time id="4"><RealTime>00:03:10</RealTime></Time>
      </SegmentHistory>
    </Segment>
    <Segment>
      <Name>Mines</Name>
      <SplitTimes><SplitTime name="Personal Best" /></SplitTimes>
      <SegmentHistory>
        <Time id="1"><RealTime>00:01:00</RealTime></Time>
        <Time id="2"><RealTime>00:01:00</RealTime></Time>
        <Time id="3"><RealTime>00:01:00</RealTime></Time>
        <Time id="4"><RealTime>00:00:50</RealTime></Time>
      </SegmentHistory>
    </Segment>
  </Segments>
</Run>
