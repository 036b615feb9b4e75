<?xml version="1.0" encoding="UTF-8"?>
<Run version="1.7.0">
  <Offset>00:00:30</Offset>
  <AttemptHistory>
    <Attempt id="1" started="12/31/2026 23:56:00" ended="12/31/2026 23:58:11"><RealTime>00:02:41</RealTime><GameTime>00:02:30</GameTime></Attempt>
    <Attempt id="2" started="12/31/2026 23:58:26" ended="01/01/2027 00:00:37"><RealTime>00:02:41</RealTime><GameTime>00:02:30</GameTime></Attempt>
    <Attempt id="3" started="01/01/2027 00:00:52" ended="01/01/2027 00:01:18"><PauseTime>00:00:20</PauseTime></Attempt>
    <Attempt id="4" started="01/01/2027 00:01:33" ended="01/01/2027 00:01:37" />
    <Attempt id="5" started="01/01/2027 00:01:52" ended="01/01/2027 00:03:11" />
  </AttemptHistory>
  <Segments>
    <Segment>
      <Name>Forest</Name>
      <SplitTimes><SplitTime name="Personal Best"><RealTime>00:01:37</RealTime><GameTime>00:01:30</GameTime></SplitTime></SplitTimes>
      <SegmentHistory>
        <Time id="1"><RealTime>00:01:37</RealTime><GameTime>00:01:30</GameTime></Time>
        <Time id="2"><RealTime>00:01:36</RealTime><GameTime>00:01:29</GameTime></Time>
        <Time id="5"><RealTime>00:01:39</RealTime><GameTime>00:01:32</GameTime></Time>
      </SegmentHistory>
    </Segment>
    <Segment>
      <Name>Mines</Name>
      <SplitTimes><SplitTime name="Personal Best"><RealTime>00:02:41</RealTime><GameTime>00:02:30</GameTime></SplitTime></SplitTimes>
      <SegmentHistory>
        <Time id="1"><RealTime>00:01:04</RealTime><GameTime>00:01:00</GameTime></Time>
        <Time id="2"><RealTime>00:01:05</RealTime><GameTime>00:01:01</GameTime></Time>
      </SegmentHistory>
    </Segment>
  </Segments>
</Run>
