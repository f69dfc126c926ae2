# The update adds traction control between torque and motor, at a priority that happened to be free.
# Every task still meets its deadline.
task brake_pedal period=5ms   run=200us priority=90 writes=brake_force
task brake_valve period=5ms   run=300us priority=80 reads=brake_force
task pedal       period=10ms  run=400us priority=70 writes=position
task torque      period=10ms  run=1.5ms priority=60 reads=position,limit writes=request
task motor       period=10ms  run=600us priority=50 reads=safe_request
task traction    period=10ms  run=800us priority=45 reads=request writes=safe_request
task battery     period=20ms  run=1ms   priority=40 writes=limit,charge
task display     period=100ms run=6ms   priority=10 reads=charge

chain drive: pedal -> torque -> traction -> motor
chain brake: brake_pedal -> brake_valve
chain gauge: battery -> display
