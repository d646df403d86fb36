{"round":{"posts":[{"id":"A1","school":"A","subject":"Maths"},{"id":"B1","school":"B","subject":"Maths"},{"id":"C1","school":"C","subject":"Maths"},{"id":"D1","school":"D","subject":"Maths"},{"id":"X1","school":"X","subject":"Maths"}],"teachers":[{"id":"T1","name":"Anu","own_post":0,"may_teach":["Maths"],"wishes":["B"]},{"id":"T2","name":"Biju","own_post":1,"may_teach":["Maths"],"wishes":["C","X"]},{"id":"T3","name":"Chitra","own_post":2,"may_teach":["Maths"],"wishes":["D"]},{"id":"T4","name":"Deepa","own_post":3,"may_teach":["Maths"],"wishes":["A"]}]},"swapped":[0,1,2,3],"circled":[1,2,3,0],"withdrawn":[0,2],"history":{"offers":[{"counts":{"requests":3,"swaps":{"granted":0,"first_choices":0},"circles":{"granted":1,"first_choices":0},"winner":"circles"},"total":1,"moved":[1]}],"group_ends":[null],"cleared":[{"position":0,"group":{"kind":"circle","teachers":[0,1,2,3]},"moves":[{"who":0,"post":1,"offer":1},{"who":1,"post":2,"offer":1},{"who":2,"post":3,"offer":1},{"who":3,"post":0,"offer":1}]}]},"offered":[0,4,2,3]}
