# A server with two sockets. Rates and capacities are in interrupts per second.
node 0 distances 10 21
node 1 distances 21 10

cpu 0 node 0 capacity 100000
cpu 1 node 0 capacity 100000
cpu 2 node 1 capacity 100000
cpu 3 node 1 capacity 100000
housekeeping 0

vector eth0-rx-0 rate  60000 home 0 cpu 1
vector eth0-rx-1 rate  35000 home 0 cpu 0
vector eth0-tx-0 rate  20000 home 0 cpu 2
vector nvme0q1   rate  45000 home 1 cpu 1
vector nvme0q2   rate  70000 home 1 cpu 3
vector eth1-rx-0 rate 120000 home 1 cpu 0
