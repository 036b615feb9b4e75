<?xml version="1.0" encoding="UTF-8"?>
<Run version="1.7.0">
  <Offset>00:00:00</Offset>
  <AttemptHistory>
    <Attempt id="1" started="12/31/2026 23:56:00" ended="12/31/2026 23:56:40" />
  </AttemptHistory>
  <Segments>
    <Segment>
      <Name>Cave</Name>
      <SplitTimes><SplitTime name="Personal Best" /></SplitTimes>
      <SegmentHistory>
        <Time id="1"><RealTime>00:00:20</RealTime></Time>
      </SegmentHistory>
    </Segment>
    <Segment>
      <Name>Boss</Name>
      <SplitTimes><SplitTime name="Personal Best" /></SplitTimes>
      <SegmentHistory>
      </SegmentHistory>
    </Segment>
  </Segments>
</Run>
