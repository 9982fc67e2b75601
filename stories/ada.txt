# Ada asks to be forgotten while Ben's laptop is offline.
devices office ana ben
faults delay 6 loss 25 replay 30 crash 3

apply office ada-cv ada "I write compilers, and I live at 12 Mill Lane"
apply ana bob-cv bob "I run data centres"
run 100
reply ana invite ada-cv "Could you come in on Monday?"
shortlist ana final ada-cv "Ada: strong, hire" bob-cv "Bob: solid, second interview"
run 100

offline ben
forget office ada
run 100

# Ben hasn't heard, and writes about her on the train.
note ben train-note invite "Ada can do Monday"
note ben reminder train-note "Book a room for Ada"
report office

# His laptop crashes just after he's back, and the network repeats itself.
online ben
run 3
crash ben
run 20
restart ben
run 100
replay
report office

# A year later, she applies afresh.
apply ana new-cv ada "Now I write databases"
settle
replay
show ben
