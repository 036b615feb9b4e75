<?xml version="1.0" encoding="UTF-8"?>
<Run version="1.7.0">
  <Offset>00:00:00</Offset>
  <AttemptHistory>
    <Attempt id="1" started="12/31/2026 23:56:00" ended="12/31/2026 23:58:09"><RealTime>00:02:09</RealTime><GameTime>00:02:00</GameTime></Attempt>
    <Attempt id="2" started="12/31/2026 23:58:24" ended="01/01/2027 00:00:38"><RealTime>00:02:14</RealTime><GameTime>00:02:05</GameTime></Attempt>
    <Attempt id="3" started="01/01/2027 00:00:53" ended="01/01/2027 00:02:02" />
  </AttemptHistory>
  <Segments>
    <Segment>
      <Name>Forest</Name>
      <SplitTimes><SplitTime name="Personal Best"><RealTime>00:01:00</RealTime><GameTime>00:01:00</GameTime></SplitTime></SplitTimes>
      <SegmentHistory>
        <Time id="1"><RealTime>00:01:00</RealTime><GameTime>00:01:00</GameTime></Time>
        <Time id="2"><RealTime>00:00:55</RealTime><GameTime>00:00:55</GameTime></Time>
        <Time id="3"><RealTime>00:01:02</RealTime><GameTime>00:01:02</GameTime></Time>
      </SegmentHistory>
    </Segment>
    <Segment>
      <Name>Load</Name>
      <SplitTimes><SplitTime name="Personal Best"><RealTime>00:01:09</RealTime><GameTime>00:01:00</GameTime></SplitTime></SplitTimes>
      <SegmentHistory>
        <Time id="1"><RealTime>00:00:09</RealTime><GameTime>00:00:00</GameTime></Time>
        <Time id="2"><RealTime>00:00:09</RealTime><GameTime>00:00:00</GameTime></Time>
      </SegmentHistory>
    </Segment>
    <Segment>
      <Name>Tower</Name>
      <SplitTimes><SplitTime name="Personal Best"><RealTime>00:02:09</RealTime><GameTime>00:02:00</GameTime></SplitTime></SplitTimes>
      <SegmentHistory>
        <Time id="1"><RealTime>00:01:00</RealTime><GameTime>00:01:00</GameTime></Time>
        <Time id="2"><RealTime>00:01:10</RealTime><GameTime>00:01:10</GameTime></Time>
      </SegmentHistory>
    </Segment>
  </Segments>
</Run>
