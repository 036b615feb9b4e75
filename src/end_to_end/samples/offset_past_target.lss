<?xml version="1.0" encoding="UTF-8"?>
<Run version="1.7.0">
  <Offset>00:00:30</Offset>
  <AttemptHistory>
    <Attempt id="1" started="12/31/2026 23:56:00" ended="12/31/2026 23:58:00"><RealTime>00:02:30</RealTime></Attempt>
    <Attempt id="2" started="12/31/2026 23:58:15" ended="01/01/2027 00:00:15"><RealTime>00:02:30</RealTime></Attempt>
  </AttemptHistory>
  <Segments>
    <Segment>
      <Name>Forest</Name>
      <SplitTimes><SplitTime name="Personal Best"><RealTime>00:01:30</RealTime></SplitTime></SplitTimes>
      <SegmentHistory>
        <Time id="1"><RealTime>00:01:30</RealTime></Time>
        <Time id="2"><RealTime>00:01:29</RealTime></Time>
      </SegmentHistory>
    </Segment>
    <Segment>
      <Name>Mines</Name>
      <SplitTimes><SplitTime name="Personal Best"><RealTime>00:02:30</RealTime></SplitTime></SplitTimes>
      <SegmentHistory>
        <Time id="1"><RealTime>00:01:00</RealTime></Time>
        <Time id="2"><RealTime>00:01:01</RealTime></Time>
      </SegmentHistory>
    </Segment>
  </Segments>
</Run>
