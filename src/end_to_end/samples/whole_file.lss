<?xml version="1.0" encoding="UTF-8"?>
<Run version="1.7.0">
  <GameIcon />
  <GameName>Castle</GameName>
  <CategoryName>Any%</CategoryName>
  <Metadata><Run id="" /><Platform usesEmulator="False">PC</Platform><Variables /></Metadata>
  <Offset>00:00:00</Offset>
  <AttemptCount>47</AttemptCount>
  <AttemptHistory>
    <Attempt id="1" started="12/31/2026 23:56:00" isStartedSynced="True" ended="01/01/2027 00:03:19" isEndedSynced="True"><RealTime>00:07:18.5000000</RealTime><GameTime>00:06:34.6500000</GameTime></Attempt>
    <Attempt id="2" started="01/01/2027 00:03:34" isStartedSynced="True" ended="01/01/2027 00:05:39" isEndedSynced="True" />
    <Attempt id="3" started="01/01/2027 00:05:54" isStartedSynced="True" ended="01/01/2027 00:07:35" isEndedSynced="True" />
    <Attempt id="4" started="01/01/2027 00:07:50" isStartedSynced="True" ended="01/01/2027 00:15:00" isEndedSynced="True"><RealTime>00:07:10</RealTime><GameTime>00:06:27</GameTime></Attempt>
    <Attempt id="5" started="01/01/2027 00:15:15" isStartedSynced="True" ended="01/01/2027 00:22:28" isEndedSynced="True"><RealTime>00:07:13.2080000</RealTime><GameTime>00:06:29.8872000</GameTime></Attempt>
    <Attempt id="6" started="01/01/2027 00:22:43" isStartedSynced="True" ended="01/01/2027 00:29:25" isEndedSynced="True" />
    <Attempt id="7" started="01/01/2027 00:29:40" isStartedSynced="True" ended="01/01/2027 00:36:54" isEndedSynced="True"><RealTime>00:07:14</RealTime><GameTime>00:06:30.6000000</GameTime></Attempt>
  </AttemptHistory>
  <Segments>
    <Segment>
      <Name>Forest</Name>
      <Icon><![CDATA[AAEAAAD/////AQ==]]></Icon>
      <SplitTimes><SplitTime name="World record"><RealTime>00:00:01</RealTime></SplitTime><SplitTime name="Personal Best"><RealTime>00:01:31</RealTime><GameTime>00:01:21.9000000</GameTime></SplitTime></SplitTimes>
      <BestSegmentTime><RealTime>00:00:01</RealTime></BestSegmentTime>
      <SegmentHistory>
        <Time id="1"><RealTime>00:01:33</RealTime><GameTime>00:01:23.7000000</GameTime></Time>
        <Time id="2"><RealTime>00:01:30</RealTime><GameTime>00:01:21</GameTime></Time>
        <Time id="3"><RealTime>00:01:39.2500000</RealTime><GameTime>00:01:29.3250000</GameTime></Time>
        <Time id="4"><RealTime>00:01:31</RealTime><GameTime>00:01:21.9000000</GameTime></Time>
        <Time id="5"><RealTime>00:01:32.0040000</RealTime><GameTime>00:01:22.8036000</GameTime></Time>
        <Time id="6"><RealTime>00:01:35</RealTime><GameTime>00:01:25.5000000</GameTime></Time>
        <Time id="7"><RealTime>00:01:34</RealTime><GameTime>00:01:24.6000000</GameTime></Time>
      </SegmentHistory>
    </Segment>
    <Segment>
      <Name>Mines &amp; Tower</Name>
      <Icon><![CDATA[AAEAAAD/////AQ==]]></Icon>
      <SplitTimes><SplitTime name="World record"><RealTime>00:00:02</RealTime></SplitTime><SplitTime name="Personal Best"><RealTime>00:04:03</RealTime><GameTime>00:03:38.7000000</GameTime></SplitTime></SplitTimes>
      <BestSegmentTime><RealTime>00:00:01</RealTime></BestSegmentTime>
      <SegmentHistory>
        <Time id="1"><RealTime>00:02:35.5000000</RealTime><GameTime>00:02:19.9500000</GameTime></Time>
        <Time id="4"><RealTime>00:02:32</RealTime><GameTime>00:02:16.8000000</GameTime></Time>
        <Time id="5"><RealTime>00:02:30.0040000</RealTime><GameTime>00:02:15.0036000</GameTime></Time>
        <Time id="6"><RealTime>00:02:37</RealTime><GameTime>00:02:21.3000000</GameTime></Time>
        <Time id="7"><RealTime>00:02:40</RealTime><GameTime>00:02:24</GameTime></Time>
      </SegmentHistory>
    </Segment>
    <Segment>
      <Name>Dragon</Name>
      <Icon><![CDATA[AAEAAAD/////AQ==]]></Icon>
      <SplitTimes><SplitTime name="World record"><RealTime>00:00:03</RealTime></SplitTime><SplitTime name="Personal Best"><RealTime>00:07:10</RealTime><GameTime>00:06:27</GameTime></SplitTime></SplitTimes>
      <BestSegmentTime><RealTime>00:00:01</RealTime></BestSegmentTime>
      <SegmentHistory>
        <Time id="1"><RealTime>00:03:10</RealTime><GameTime>00:02:51</GameTime></Time>
        <Time id="4"><RealTime>00:03:07</RealTime><GameTime>00:02:48.3000000</GameTime></Time>
        <Time id="5"><RealTime>00:03:11.2000000</RealTime><GameTime>00:02:52.0800000</GameTime></Time>
        <Time id="7"><RealTime>00:03:00</RealTime><GameTime>00:02:42</GameTime></Time>
      </SegmentHistory>
    </Segment>
  </Segments>
  <AutoSplitterSettings />
</Run>
