<?xml version="1.0" encoding="UTF-8"?>
<Run version="1.7.0">
  <Offset>00:00:00</Offset>
  <AttemptHistory>
    <Attempt id="1" started="12/31/2026 23:56:00" ended="12/31/2026 23:59:00"><RealTime>00:03:00</RealTime></Attempt>
    <Attempt id="2" started="12/31/2026 23:59:15" ended="01/01/2027 00:02:15"><RealTime>00:03:00</RealTime></Attempt>
    <Attempt id="3" started="01/01/2027 00:02:30" ended="01/01/2027 00:02:50" />
    <Attempt id="4" started="01/01/2027 00:03:05" ended="01/01/2027 00:04:36" />
    <Attempt id="5" started="01/01/2027 00:04:51" ended="01/01/2027 00:05:16" />
    <Attempt id="6" started="01/01/2027 00:05:31" ended="01/01/2027 00:08:12" />
    <Attempt id="7" started="01/01/2027 00:08:27" ended="01/01/2027 00:09:36" />
  </AttemptHistory>
  <Segments>
    <Segment>
      <Name>Forest</Name>
      <SplitTimes><SplitTime name="Personal Best"><RealTime>00:01:00</RealTime></SplitTime></SplitTimes>
      <SegmentHistory>
        <Time id="1"><RealTime>00:01:00</RealTime></Time>
        <Time id="2" />
        <Time id="4"><RealTime>00:01:01</RealTime></Time>
        <Time id="6"><RealTime>00:01:00</RealTime></Time>
        <Time id="7"><RealTime>00:00:59</RealTime></Time>
      </SegmentHistory>
    </Segment>
    <Segment>
      <Name>Mines</Name>
      <SplitTimes><SplitTime name="Personal Best"><RealTime>00:02:00</RealTime></SplitTime></SplitTimes>
      <SegmentHistory>
        <Time id="1"><RealTime>00:01:00</RealTime></Time>
        <Time id="2"><RealTime>00:02:01</RealTime></Time>
        <Time id="6"><RealTime>00:01:01</RealTime></Time>
      </SegmentHistory>
    </Segment>
    <Segment>
      <Name>Tower</Name>
      <SplitTimes><SplitTime name="Personal Best"><RealTime>00:03:00</RealTime></SplitTime></SplitTimes>
      <SegmentHistory>
        <Time id="1"><RealTime>00:01:00</RealTime></Time>
        <Time id="2"><RealTime>00:00:59</RealTime></Time>
      </SegmentHistory>
    </Segment>
  </Segments>
</Run>
