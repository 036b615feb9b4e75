<?xml version="1.0" encoding="UTF-8"?>
<Run version="1.7.0">
  <Offset>00:00:00</Offset>
  <AttemptHistory>
    <Attempt id="1" started="12/31/2026 23:56:00" ended="12/31/2026 23:57:40"><RealTime>00:01:40</RealTime></Attempt>
    <Attempt id="2" started="12/31/2026 23:57:55" ended="12/31/2026 23:59:31"><RealTime>00:01:36</RealTime></Attempt>
    <Attempt id="3" started="12/31/2026 23:59:46" ended="01/01/2027 00:01:22"><RealTime>00:01:15</RealTime></Attempt>
    <Attempt id="4" started="01/01/2027 00:01:37" ended="01/01/2027 00:03:17"><RealTime>00:01:40.0040000</RealTime></Attempt>
    <Attempt id="5" started="01/01/2027 00:03:32" ended="01/01/2027 00:05:11"><RealTime>00:01:39</RealTime></Attempt>
    <Attempt id="6" started="01/01/2027 00:05:26" ended="01/01/2027 00:05:55" />
  </AttemptHistory>
  <Segments>
    <Segment>
      <Name>#1 Boss</Name>
      <SplitTimes><SplitTime name="Personal Best"><RealTime>00:00:10</RealTime></SplitTime></SplitTimes>
      <SegmentHistory>
        <Time id="-1"><RealTime>00:00:02</RealTime></Time>
        <Time id="1"><RealTime>00:00:10</RealTime></Time>
        <Time id="2"><RealTime>00:00:11</RealTime></Time>
        <Time id="3"><RealTime>00:00:09</RealTime></Time>
        <Time id="4"><RealTime>00:00:12</RealTime></Time>
        <Time id="5" />
        <Time id="6"><RealTime>00:00:10</RealTime></Time>
      </SegmentHistory>
    </Segment>
    <Segment>
      <Name>Act 2: Boss</Name>
      <SplitTimes><SplitTime name="Personal Best"><RealTime>00:00:30</RealTime></SplitTime></SplitTimes>
      <SegmentHistory>
        <Time id="1"><RealTime>00:00:20</RealTime></Time>
        <Time id="2" />
        <Time id="4"><RealTime>00:00:00.0040000</RealTime></Time>
        <Time id="5"><RealTime>00:00:28</RealTime></Time>
        <Time id="6"><RealTime>00:00:18</RealTime></Time>
      </SegmentHistory>
    </Segment>
    <Segment>
      <Name>Boss</Name>
      <SplitTimes><SplitTime name="Personal Best"><RealTime>00:01:00</RealTime></SplitTime></SplitTimes>
      <SegmentHistory>
        <Time id="0"><RealTime>00:00:03</RealTime></Time>
        <Time id="1"><RealTime>00:00:30</RealTime></Time>
        <Time id="2"><RealTime>00:00:47</RealTime></Time>
        <Time id="3"><RealTime>00:00:25</RealTime></Time>
        <Time id="4"><RealTime>00:00:49</RealTime></Time>
        <Time id="5"><RealTime>00:00:29</RealTime></Time>
      </SegmentHistory>
    </Segment>
    <Segment>
      <Name>Boss</Name>
      <SplitTimes><SplitTime name="Personal Best"><RealTime>00:01:40</RealTime></SplitTime></SplitTimes>
      <SegmentHistory>
        <Time id="77"><RealTime>00:00:04</RealTime></Time>
        <Time id="1"><RealTime>00:00:40</RealTime></Time>
        <Time id="2"><RealTime>00:00:38</RealTime></Time>
        <Time id="3"><RealTime>00:00:41</RealTime></Time>
        <Time id="4"><RealTime>00:00:39</RealTime></Time>
        <Time id="5"><RealTime>00:00:42</RealTime></Time>
      </SegmentHistory>
    </Segment>
  </Segments>
</Run>
