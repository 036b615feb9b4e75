<?xml version="1.0" encoding="UTF-8"?>
<Run version="1.7.0">
  <Offset>-00:00:02</Offset>
  <AttemptHistory>
    <Attempt id="1" started="12/31/2026 23:56:00" ended="12/31/2026 23:56:52"><RealTime>00:00:50</RealTime></Attempt>
    <Attempt id="2" started="12/31/2026 23:57:07" ended="12/31/2026 23:57:57"><RealTime>00:00:48</RealTime></Attempt>
    <Attempt id="3" started="12/31/2026 23:58:12" ended="12/31/2026 23:58:40" />
    <Attempt id="4" started="12/31/2026 23:58:55" ended="12/31/2026 23:59:23" />
    <Attempt id="5" started="12/31/2026 23:59:38" ended="01/01/2027 00:05:03"><PauseTime>00:05:00</PauseTime></Attempt>
    <Attempt id="6" started="01/01/2027 00:05:18" ended="01/02/2027 03:52:23"><PauseTime>1.03:46:40</PauseTime></Attempt>
    <Attempt id="7" started="01/02/2027 03:52:38" ended="01/02/2027 12:12:38" />
    <Attempt id="8" />
    <Attempt id="9" started="01/02/2027 12:12:53" ended="01/02/2027 12:13:07" />
    <Attempt id="10" started="01/02/2027 12:13:22" ended="01/02/2027 12:13:23" />
    <Attempt id="11" started="01/02/2027 12:13:38" ended="01/02/2027 12:15:12"><PauseTime>00:01:00.5000000</PauseTime></Attempt>
  </AttemptHistory>
  <Segments>
    <Segment>
      <Name>Cave</Name>
      <SplitTimes><SplitTime name="Personal Best"><RealTime>00:00:22</RealTime></SplitTime></SplitTimes>
      <SegmentHistory>
        <Time id="1"><RealTime>00:00:20</RealTime></Time>
        <Time id="2"><RealTime>00:00:22</RealTime></Time>
        <Time id="3"><RealTime>00:00:21</RealTime></Time>
        <Time id="4"><RealTime>00:00:21.1000000</RealTime></Time>
        <Time id="5"><RealTime>00:00:19</RealTime></Time>
        <Time id="6"><RealTime>00:00:23</RealTime></Time>
        <Time id="7"><RealTime>00:00:20.5000000</RealTime></Time>
        <Time id="8"><RealTime>00:00:24</RealTime></Time>
        <Time id="11"><RealTime>00:00:20.2500000</RealTime></Time>
      </SegmentHistory>
    </Segment>
    <Segment>
      <Name>Boss</Name>
      <SplitTimes><SplitTime name="Personal Best"><RealTime>00:00:48</RealTime></SplitTime></SplitTimes>
      <SegmentHistory>
        <Time id="1"><RealTime>00:00:30</RealTime></Time>
        <Time id="2"><RealTime>00:00:26</RealTime></Time>
      </SegmentHistory>
    </Segment>
  </Segments>
</Run>
