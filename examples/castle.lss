<?xml version="1.0" encoding="UTF-8"?>
<Run version="1.7.0">
  <GameName>Castle</GameName>
  <Offset>00:00:00</Offset>
  <AttemptHistory>
    <Attempt id="1" started="01/05/2027 20:00:00" ended="01/05/2027 20:04:06"><RealTime>00:04:06</RealTime><GameTime>00:03:50</GameTime></Attempt>
    <!-- Reset 2 seconds after a slow Forest, which is no try at Mines. -->
    <Attempt id="2" started="01/05/2027 20:05:00" ended="01/05/2027 20:06:41" />
    <Attempt id="3" started="01/05/2027 20:07:00" ended="01/05/2027 20:11:03"><RealTime>00:04:03</RealTime><GameTime>00:03:49</GameTime></Attempt>
    <!-- Given up 30 seconds after a slow Forest, which counts as failing Mines. -->
    <Attempt id="4" started="01/05/2027 20:12:00" ended="01/05/2027 20:14:08" />
  </AttemptHistory>
  <Segments>
    <Segment>
      <Name>Forest</Name>
      <SplitTimes><SplitTime name="Personal Best"><RealTime>00:01:33</RealTime><GameTime>00:01:27</GameTime></SplitTime></SplitTimes>
      <SegmentHistory>
        <Time id="1"><RealTime>00:01:30.5000000</RealTime><GameTime>00:01:24.5000000</GameTime></Time>
        <Time id="2"><RealTime>00:01:39</RealTime><GameTime>00:01:32</GameTime></Time>
        <Time id="3"><RealTime>00:01:33</RealTime><GameTime>00:01:27</GameTime></Time>
        <Time id="4"><RealTime>00:01:38</RealTime><GameTime>00:01:31</GameTime></Time>
      </SegmentHistory>
    </Segment>
    <Segment>
      <Name>Mines</Name>
      <SplitTimes><SplitTime name="Personal Best"><RealTime>00:04:03</RealTime><GameTime>00:03:49</GameTime></SplitTime></SplitTimes>
      <SegmentHistory>
        <Time id="1"><RealTime>00:02:35.5000000</RealTime><GameTime>00:02:25.5000000</GameTime></Time>
        <Time id="3"><RealTime>00:02:30</RealTime><GameTime>00:02:22</GameTime></Time>
      </SegmentHistory>
    </Segment>
  </Segments>
</Run>
