<?xml version="1.0" encoding="UTF-8"?>
<Run version="1.7.0">
  <Offset>00:00:00</Offset>
  <AttemptHistory>
    <Attempt id="1" started="12/31/2026 23:56:00" ended="12/31/2026 23:57:30"><RealTime>00:01:30</RealTime></Attempt>
    <Attempt id="2" started="12/31/2026 23:57:45" ended="12/31/2026 23:59:15"><RealTime>00:01:30</RealTime></Attempt>
    <Attempt id="3" started="12/31/2026 23:59:30" ended="01/01/2027 00:00:00" />
    <Attempt id="4" started="01/01/2027 00:00:15" ended="01/01/2027 00:01:06" />
  </AttemptHistory>
  <Segments>
    <Segment>
      <Name>Cave</Name>
      <SplitTimes><SplitTime name="Personal Best"><RealTime>00:00:20</RealTime></SplitTime></SplitTimes>
      <SegmentHistory>
        <Time id="1"><RealTime>00:00:20</RealTime></Time>
        <Time id="2"><RealTime>00:00:19</RealTime></Time>
        <Time id="3"><RealTime>00:00:18</RealTime></Time>
        <Time id="4"><RealTime>00:00:21</RealTime></Time>
      </SegmentHistory>
    </Segment>
    <Segment>
      <Name>Bridge</Name>
      <SplitTimes><SplitTime name="Personal Best"><RealTime>00:00:50</RealTime></SplitTime></SplitTimes>
      <SegmentHistory>
        <Time id="1"><RealTime>00:00:30</RealTime></Time>
        <Time id="2"><RealTime>00:00:29</RealTime></Time>
        <Time id="4"><RealTime>00:00:28</RealTime></Time>
      </SegmentHistory>
    </Segment>
    <Segment>
      <Name>Boss</Name>
      <SplitTimes><SplitTime name="Personal Best"><RealTime>00:01:30</RealTime></SplitTime></SplitTimes>
      <SegmentHistory>
        <Time id="1"><RealTime>00:00:40</RealTime></Time>
        <Time id="2"><RealTime>00:00:42</RealTime></Time>
      </SegmentHistory>
    </Segment>
  </Segments>
</Run>
