<?xml version="1.0" encoding="UTF-8"?>
<Run version="1.7.0">
  <Offset>00:00:00</Offset>
  <AttemptHistory>
    <Attempt id="1" started="12/31/2026 23:56:00" ended="12/31/2026 23:59:00"><RealTime>00:03:00</RealTime></Attempt>
    <Attempt id="2" started="12/31/2026 23:59:15" ended="01/01/2027 00:02:15"><RealTime>00:03:00</RealTime></Attempt>
    <Attempt id="3" started="01/01/2027 00:02:30" ended="01/01/2027 00:04:31" />
    <Attempt id="4" started="01/01/2027 00:04:46" ended="01/01/2027 00:07:46"><RealTime>00:02:00</RealTime></Attempt>
  </AttemptHistory>
  <Segments>
    <Segment>
      <Name>Forest</Name>
      <SplitTimes><SplitTime name="Personal Best" /></SplitTimes>
      <SegmentHistory>
        <Time id="1"><RealTime>00:01:00</RealTime></Time>
        <Time id="2"><RealTime>00:01:00</RealTime></Time>
        <Time id="4"><RealTime>00:01:00</RealTime></Time>
      </SegmentHistory>
    </Segment>
    <Segment>
      <Name>Mines</Name>
      <SplitTimes><SplitTime name="Personal Best" /></SplitTimes>
      <SegmentHistory>
        <Time id="1"><RealTime>00:01:00</RealTime></Time>
        <Time id="2"><RealTime>00:01:00</RealTime></Time>
        <Time id="3"><RealTime>00:01:00</RealTime></Time>
        <Time id="4"><RealTime>00:01:00</RealTime></Time>
      </SegmentHistory>
    </Segment>
    <Segment>
      <Name>Tower</Name>
      <SplitTimes><SplitTime name="Personal Best" /></SplitTimes>
      <SegmentHistory>
        <Time id="1"><RealTime>00:01:00</RealTime></Time>
        <Time id="2"><RealTime>00:01:00</RealTime></Time>
      </SegmentHistory>
    </Segment>
  </Segments>
</Run>
