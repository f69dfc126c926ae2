# A drive controller before its update. A higher priority is more urgent.
task brake_pedal period=5ms   run=200us priority=90 writes=brake_force
task brake_valve period=5ms   run=300us priority=80 reads=brake_force
task pedal       period=10ms  run=400us priority=70 writes=position
task torque      period=10ms  run=1.5ms priority=60 reads=position,limit writes=request
task motor       period=10ms  run=600us priority=50 reads=request
task battery     period=20ms  run=1ms   priority=40 writes=limit,charge
task display     period=100ms run=8ms   priority=10 reads=charge

chain drive: pedal -> torque -> motor
chain brake: brake_pedal -> brake_valve
chain gauge: battery -> display
