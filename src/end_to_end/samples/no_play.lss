<?xml version="1.0" encoding="UTF-8"?>
<Run version="1.7.0">
  <Offset>00:00:00</Offset>
  <AttemptHistory>
    <Attempt id="1" started="12/31/2026 23:56:00" ended="12/31/2026 23:56:00" />
  </AttemptHistory>
  <Segments>
    <Segment>
      <Name>Logo</Name>
      <SplitTimes><SplitTime name="Personal Best"><RealTime>00:00:00</RealTime></SplitTime></SplitTimes>
      <SegmentHistory>
        <Time id="1"><RealTime>00:00:00</RealTime></Time>
      </SegmentHistory>
    </Segment>
    <Segment>
      <Name>Load</Name>
      <SplitTimes><SplitTime name="Personal Best"><RealTime>00:00:00</RealTime></SplitTime></SplitTimes>
      <SegmentHistory>
        <Time id="1"><RealTime>00:00:00</RealTime></Time>
      </SegmentHistory>
    </Segment>
  </Segments>
</Run>
