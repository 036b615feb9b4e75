<?xml version="1.0" encoding="UTF-8"?>
<Run version="1.7.0">
  <Offset>00:00:00</Offset>
  <AttemptHistory>
    <Attempt id="1" started="12/31/2026 23:56:00" ended="12/31/2026 23:59:12"><RealTime>00:03:09.7500000</RealTime><GameTime>00:03:00</GameTime></Attempt>
  </AttemptHistory>
  <Segments>
    <Segment>
      <Name>Forest</Name>
      <SplitTimes><SplitTime name="Personal Best"><RealTime>00:00:12.5000000</RealTime><GameTime>00:00:10</GameTime></SplitTime></SplitTimes>
      <SegmentHistory>
        <Time id="1"><RealTime>00:00:12.5000000</RealTime><GameTime>00:00:10</GameTime></Time>
      </SegmentHistory>
    </Segment>
    <Segment>
      <Name>Mines</Name>
      <SplitTimes><SplitTime name="Personal Best"><RealTime>00:01:15.7500000</RealTime><GameTime>00:01:10</GameTime></SplitTime></SplitTimes>
      <SegmentHistory>
        <Time id="1"><RealTime>00:01:03.2500000</RealTime><GameTime>00:01:00</GameTime></Time>
      </SegmentHistory>
    </Segment>
    <Segment>
      <Name>Dragon</Name>
      <SplitTimes><SplitTime name="Personal Best"><RealTime>00:03:09.7500000</RealTime><GameTime>00:03:00</GameTime></SplitTime></SplitTimes>
      <SegmentHistory>
        <Time id="1"><RealTime>00:01:54</RealTime><GameTime>00:01:50</GameTime></Time>
      </SegmentHistory>
    </Segment>
  </Segments>
</Run>
