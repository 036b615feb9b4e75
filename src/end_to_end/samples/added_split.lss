<?xml version="1.0" encoding="UTF-8"?>
<Run version="1.7.0">
  <Offset>00:00:00</Offset>
  <AttemptHistory>
    <Attempt id="1" started="12/31/2026 23:56:00" ended="12/31/2026 23:59:00"><RealTime>00:03:00</RealTime></Attempt>
    <Attempt id="2" started="12/31/2026 23:59:15" ended="12/31/2026 23:59:45" />
    <Attempt id="3" started="01/01/2027 00:00:00" ended="01/01/2027 00:01:30" />
    <Attempt id="4" started="01/01/2027 00:01:45" ended="01/01/2027 00:04:06" />
    <Attempt id="5" started="01/01/2027 00:04:21" ended="01/01/2027 00:06:01" />
    <Attempt id="6" started="01/01/2027 00:06:16" ended="01/01/2027 00:09:16"><RealTime>00:03:00</RealTime></Attempt>
    <Attempt id="7" started="01/01/2027 00:09:31" ended="01/01/2027 00:12:31"><RealTime>00:03:00</RealTime></Attempt>
    <Attempt id="8" started="01/01/2027 00:12:46" ended="01/01/2027 00:13:16" />
    <Attempt id="9" started="01/01/2027 00:13:31" ended="01/01/2027 00:15:01" />
    <Attempt id="10" started="01/01/2027 00:15:16" ended="01/01/2027 00:18:16"><RealTime>00:03:00</RealTime></Attempt>
    <Attempt id="11" started="01/01/2027 00:18:31" ended="01/01/2027 00:19:51" />
  </AttemptHistory>
  <Segments>
    <Segment>
      <Name>Forest</Name>
      <SplitTimes><SplitTime name="Personal Best" /></SplitTimes>
      <SegmentHistory>
        <Time id="1" />
        <Time id="4" />
        <Time id="6"><RealTime>00:01:00</RealTime></Time>
        <Time id="7"><RealTime>00:01:00</RealTime></Time>
        <Time id="9"><RealTime>00:01:00</RealTime></Time>
        <Time id="10"><RealTime>00:01:00</RealTime></Time>
        <Time id="11"><RealTime>00:01:00</RealTime></Time>
      </SegmentHistory>
    </Segment>
    <Segment>
      <Name>Mines</Name>
      <SplitTimes><SplitTime name="Personal Best" /></SplitTimes>
      <SegmentHistory>
        <Time id="1"><RealTime>00:02:00</RealTime></Time>
        <Time id="4"><RealTime>00:02:01</RealTime></Time>
        <Time id="6"><RealTime>00:01:00</RealTime></Time>
        <Time id="7"><RealTime>00:01:00</RealTime></Time>
        <Time id="10"><RealTime>00:01:00</RealTime></Time>
      </SegmentHistory>
    </Segment>
    <Segment>
      <Name>Tower</Name>
      <SplitTimes><SplitTime name="Personal Best" /></SplitTimes>
      <SegmentHistory>
        <Time id="1"><RealTime>00:01:00</RealTime></Time>
        <Time id="6"><RealTime>00:01:00</RealTime></Time>
        <Time id="7"><RealTime>00:01:00</RealTime></Time>
        <Time id="10"><RealTime>00:01:00</RealTime></Time>
      </SegmentHistory>
    </Segment>
  </Segments>
</Run>
