<?xml version="1.0" encoding="UTF-8"?>
<Run version="1.7.0">
  <Offset>00:00:00</Offset>
  <AttemptHistory>
    <Attempt id="1" started="12/31/2026 23:56:00" ended="12/31/2026 23:56:30"><RealTime>00:00:30.0250000</RealTime></Attempt>
  </AttemptHistory>
  <Segments>
    <Segment>
      <Name>A</Name>
      <SplitTimes><SplitTime name="Personal Best"><RealTime>00:00:10.0070000</RealTime></SplitTime></SplitTimes>
      <SegmentHistory>
        <Time id="1"><RealTime>00:00:10.0070000</RealTime></Time>
      </SegmentHistory>
    </Segment>
    <Segment>
      <Name>B</Name>
      <SplitTimes><SplitTime name="Personal Best"><RealTime>00:00:20.0140000</RealTime></SplitTime></SplitTimes>
      <SegmentHistory>
        <Time id="1"><RealTime>00:00:10.0070000</RealTime></Time>
      </SegmentHistory>
    </Segment>
    <Segment>
      <Name>C</Name>
      <SplitTimes><SplitTime name="Personal Best"><RealTime>00:00:30.0250000</RealTime></SplitTime></SplitTimes>
      <SegmentHistory>
        <Time id="1"><RealTime>00:00:10.0110000</RealTime></Time>
      </SegmentHistory>
    </Segment>
  </Segments>
</Run>
