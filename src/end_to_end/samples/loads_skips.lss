<?xml version="1.0" encoding="UTF-8"?>
<Run version="1.7.0">
  <Offset>00:00:00</Offset>
  <AttemptHistory>
    <Attempt id="1" started="12/31/2026 23:56:00" ended="12/31/2026 23:59:13"><RealTime>00:03:10</RealTime></Attempt>
    <Attempt id="2" started="12/31/2026 23:59:28" ended="01/01/2027 00:03:36"><RealTime>00:04:05</RealTime><GameTime>00:03:47</GameTime></Attempt>
    <Attempt id="3" started="01/01/2027 00:03:51" ended="01/01/2027 00:07:57"><RealTime>00:04:03</RealTime><GameTime>00:03:46</GameTime></Attempt>
    <Attempt id="4" started="01/01/2027 00:08:12" ended="01/01/2027 00:12:23"><RealTime>00:04:08</RealTime><GameTime>00:03:44.5000000</GameTime></Attempt>
    <Attempt id="5" started="01/01/2027 00:12:38" ended="01/01/2027 00:16:48"><RealTime>00:04:07</RealTime><GameTime>00:03:49.5000000</GameTime></Attempt>
  </AttemptHistory>
  <Segments>
    <Segment>
      <Name>Forest</Name>
      <SplitTimes><SplitTime name="Personal Best"><RealTime>00:01:06</RealTime><GameTime>00:01:01</GameTime></SplitTime></SplitTimes>
      <SegmentHistory>
        <Time id="1"><RealTime>00:00:50</RealTime></Time>
        <Time id="2"><RealTime>00:01:06</RealTime><GameTime>00:01:01</GameTime></Time>
        <Time id="3"><RealTime>00:01:05</RealTime><GameTime>00:01:00</GameTime></Time>
        <Time id="4" />
        <Time id="5"><RealTime>00:01:08</RealTime><GameTime>00:01:03</GameTime></Time>
      </SegmentHistory>
    </Segment>
    <Segment>
      <Name>Mines</Name>
      <SplitTimes><SplitTime name="Personal Best"><RealTime>00:02:45</RealTime><GameTime>00:02:33</GameTime></SplitTime></SplitTimes>
      <SegmentHistory>
        <Time id="1"><RealTime>00:01:20</RealTime></Time>
        <Time id="2"><RealTime>00:01:39</RealTime><GameTime>00:01:32</GameTime></Time>
        <Time id="3"><RealTime>00:01:38</RealTime></Time>
        <Time id="4"><RealTime>00:02:50</RealTime><GameTime>00:02:32</GameTime></Time>
        <Time id="5"><RealTime>00:01:37</RealTime><GameTime>00:01:30.5000000</GameTime></Time>
      </SegmentHistory>
    </Segment>
    <Segment>
      <Name>Dragon</Name>
      <SplitTimes><SplitTime name="Personal Best"><RealTime>00:04:05</RealTime><GameTime>00:03:47</GameTime></SplitTime></SplitTimes>
      <SegmentHistory>
        <Time id="1"><RealTime>00:01:00</RealTime></Time>
        <Time id="2"><RealTime>00:01:20</RealTime><GameTime>00:01:14</GameTime></Time>
        <Time id="3"><RealTime>00:01:20</RealTime><GameTime>00:02:46</GameTime></Time>
        <Time id="4"><RealTime>00:01:18</RealTime><GameTime>00:01:12.5000000</GameTime></Time>
        <Time id="5"><RealTime>00:01:22</RealTime><GameTime>00:01:16</GameTime></Time>
      </SegmentHistory>
    </Segment>
  </Segments>
</Run>
