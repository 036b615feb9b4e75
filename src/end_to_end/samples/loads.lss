<?xml version="1.0" encoding="UTF-8"?>
<Run version="1.7.0">
  <Offset>00:00:00</Offset>
  <AttemptHistory>
    <Attempt id="1" started="12/31/2026 23:56:00" ended="01/01/2027 00:02:28"><RealTime>00:06:24.5000000</RealTime><GameTime>00:06:07.5000000</GameTime></Attempt>
    <Attempt id="2" started="01/01/2027 00:02:43" ended="01/01/2027 00:03:24" />
    <Attempt id="3" started="01/01/2027 00:03:39" ended="01/01/2027 00:10:13"><RealTime>00:06:30.5000000</RealTime><GameTime>00:06:03.5000000</GameTime></Attempt>
    <Attempt id="4" started="01/01/2027 00:10:28" ended="01/01/2027 01:17:08" />
    <Attempt id="5" />
    <Attempt id="6" started="01/01/2027 01:17:23" ended="01/01/2027 01:23:52"><RealTime>00:06:25.5000000</RealTime><GameTime>00:06:05.5000000</GameTime></Attempt>
  </AttemptHistory>
  <Segments>
    <Segment>
      <Name>Forest</Name>
      <SplitTimes><SplitTime name="Personal Best"><RealTime>00:01:38</RealTime><GameTime>00:01:31</GameTime></SplitTime></SplitTimes>
      <SegmentHistory>
        <Time id="1"><RealTime>00:01:35.5000000</RealTime><GameTime>00:01:30.5000000</GameTime></Time>
        <Time id="3"><RealTime>00:01:38</RealTime><GameTime>00:01:31</GameTime></Time>
        <Time id="4"><RealTime>00:01:39</RealTime><GameTime>00:01:32</GameTime></Time>
        <Time id="5"><RealTime>00:01:41.2500000</RealTime><GameTime>00:01:34</GameTime></Time>
        <Time id="6"><RealTime>00:01:36</RealTime><GameTime>00:01:30</GameTime></Time>
      </SegmentHistory>
    </Segment>
    <Segment>
      <Name>Mines</Name>
      <SplitTimes><SplitTime name="Personal Best"><RealTime>00:04:19.5000000</RealTime><GameTime>00:04:01.5000000</GameTime></SplitTime></SplitTimes>
      <SegmentHistory>
        <Time id="1"><RealTime>00:02:40</RealTime><GameTime>00:02:33</GameTime></Time>
        <Time id="3"><RealTime>00:02:41.5000000</RealTime><GameTime>00:02:30.5000000</GameTime></Time>
        <Time id="4"><RealTime>00:02:38</RealTime><GameTime>00:02:29.2500000</GameTime></Time>
        <Time id="6"><RealTime>00:02:43</RealTime><GameTime>00:02:34</GameTime></Time>
      </SegmentHistory>
    </Segment>
    <Segment>
      <Name>Dragon</Name>
      <SplitTimes><SplitTime name="Personal Best"><RealTime>00:06:30.5000000</RealTime><GameTime>00:06:03.5000000</GameTime></SplitTime></SplitTimes>
      <SegmentHistory>
        <Time id="1"><RealTime>00:02:09</RealTime><GameTime>00:02:04</GameTime></Time>
        <Time id="3"><RealTime>00:02:11</RealTime><GameTime>00:02:02</GameTime></Time>
        <Time id="6"><RealTime>00:02:06.5000000</RealTime><GameTime>00:02:01.5000000</GameTime></Time>
      </SegmentHistory>
    </Segment>
  </Segments>
</Run>
