<?xml version="1.0" encoding="UTF-8"?>
<Run version="1.7.0">
  <Offset>00:00:00</Offset>
  <AttemptHistory>
    <Attempt id="1" started="12/31/2026 23:56:00" ended="12/31/2026 23:56:50"><RealTime>00:00:50</RealTime></Attempt>
    <Attempt id="2" started="12/31/2026 23:57:05" ended="12/31/2026 23:57:57"><RealTime>00:00:52</RealTime></Attempt>
  </AttemptHistory>
  <Segments>
    <Segment>
      <Name>Cave</Name>
      <SplitTimes><SplitTime name="Personal Best"><RealTime>00:00:20</RealTime></SplitTime></SplitTimes>
      <SegmentHistory>
        <Time id="1"><RealTime>00:00:20</RealTime></Time>
        <Time id="2"><RealTime>00:00:19</RealTime></Time>
      </SegmentHistory>
    </Segment>
    <Segment>
      <Name>Boss</Name>
      <SplitTimes><SplitTime name="Personal Best"><RealTime>00:00:50</RealTime></SplitTime></SplitTimes>
      <SegmentHistory>
        <Time id="1"><RealTime>00:00:30</RealTime></Time>
        <Time id="2"><RealTime>00:00:3x</RealTime></Time>
      </SegmentHistory>
    </Segment>
  </Segments>
</Run>
