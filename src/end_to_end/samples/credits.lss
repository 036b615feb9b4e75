<?xml version="1.0" encoding="UTF-8"?>
<Run version="1.7.0">
  <Offset>00:00:30.0100000</Offset>
  <AttemptHistory>
    <Attempt id="1" started="12/31/2026 23:56:00" ended="12/31/2026 23:59:16"><RealTime>00:03:46</RealTime><GameTime>00:03:30</GameTime></Attempt>
    <Attempt id="2" started="12/31/2026 23:59:31" ended="12/31/2026 23:59:35" />
    <Attempt id="3" started="12/31/2026 23:59:50" ended="12/31/2026 23:59:55" />
    <Attempt id="4" started="01/01/2027 00:00:10" ended="01/01/2027 00:08:30" />
    <Attempt id="5" started="01/01/2027 00:08:45" ended="01/01/2027 00:10:12" />
    <Attempt id="6" started="01/01/2027 00:10:27" ended="01/01/2027 00:12:52" />
    <Attempt id="7" started="01/01/2027 00:13:07" ended="01/01/2027 00:16:23"><RealTime>00:03:46</RealTime><GameTime>00:03:30</GameTime></Attempt>
  </AttemptHistory>
  <Segments>
    <Segment>
      <Name>Forest</Name>
      <SplitTimes><SplitTime name="Personal Best"><RealTime>00:01:35</RealTime><GameTime>00:01:30</GameTime></SplitTime></SplitTimes>
      <SegmentHistory>
        <Time id="1"><RealTime>00:01:35</RealTime><GameTime>00:01:30</GameTime></Time>
        <Time id="5"><RealTime>00:01:37</RealTime><GameTime>00:01:32</GameTime></Time>
        <Time id="6" />
        <Time id="7"><RealTime>00:01:34</RealTime><GameTime>00:01:29</GameTime></Time>
      </SegmentHistory>
    </Segment>
    <Segment>
      <Name>Mines</Name>
      <SplitTimes><SplitTime name="Personal Best"><RealTime>00:02:40</RealTime><GameTime>00:02:30</GameTime></SplitTime></SplitTimes>
      <SegmentHistory>
        <Time id="1"><RealTime>00:01:05</RealTime><GameTime>00:01:00</GameTime></Time>
        <Time id="6"><RealTime>00:02:40</RealTime><GameTime>00:02:31</GameTime></Time>
        <Time id="7"><RealTime>00:01:07</RealTime><GameTime>00:01:02</GameTime></Time>
      </SegmentHistory>
    </Segment>
    <Segment>
      <Name>Tower</Name>
      <SplitTimes><SplitTime name="Personal Best"><RealTime>00:03:42</RealTime><GameTime>00:03:30</GameTime></SplitTime></SplitTimes>
      <SegmentHistory>
        <Time id="1"><RealTime>00:01:02</RealTime><GameTime>00:01:00</GameTime></Time>
        <Time id="7"><RealTime>00:01:01</RealTime><GameTime>00:00:59</GameTime></Time>
      </SegmentHistory>
    </Segment>
    <Segment>
      <Name>Credits</Name>
      <SplitTimes><SplitTime name="Personal Best"><RealTime>00:03:46</RealTime><GameTime>00:03:30</GameTime></SplitTime></SplitTimes>
      <SegmentHistory>
        <Time id="1"><RealTime>00:00:04</RealTime><GameTime>00:00:00</GameTime></Time>
        <Time id="7"><RealTime>00:00:04</RealTime><GameTime>00:00:00</GameTime></Time>
      </SegmentHistory>
    </Segment>
  </Segments>
</Run>
