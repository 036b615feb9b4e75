<?xml version="1.0" encoding="UTF-8"?>
<Run version="1.7.0">
  <Offset>00:00:00</Offset>
  <AttemptHistory>
    <Attempt id="1" started="12/31/2026 23:56:00" ended="12/31/2026 23:58:48"><RealTime>00:02:45</RealTime><GameTime>00:02:33</GameTime></Attempt>
    <Attempt id="2" started="12/31/2026 23:59:03" ended="01/01/2027 00:01:52"><RealTime>00:02:46</RealTime><GameTime>00:02:34</GameTime></Attempt>
  </AttemptHistory>
  <Segments>
    <Segment>
      <Name>Forest</Name>
      <SplitTimes><SplitTime name="Personal Best"><RealTime>00:01:06</RealTime></SplitTime></SplitTimes>
      <SegmentHistory>
        <Time id="1"><RealTime>00:01:06</RealTime><GameTime>00:01:01</GameTime></Time>
        <Time id="2"><RealTime>00:01:05</RealTime><GameTime>00:01:00</GameTime></Time>
      </SegmentHistory>
    </Segment>
    <Segment>
      <Name>Mines</Name>
      <SplitTimes><SplitTime name="Personal Best"><RealTime>00:02:45</RealTime></SplitTime></SplitTimes>
      <SegmentHistory>
        <Time id="1"><RealTime>00:01:39</RealTime><GameTime>00:01:32</GameTime></Time>
        <Time id="2"><RealTime>00:01:41</RealTime><GameTime>00:01:34</GameTime></Time>
      </SegmentHistory>
    </Segment>
  </Segments>
</Run>
