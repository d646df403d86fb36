{"round":{"posts":[{"id":"A1","school":"A","subject":"Maths"},{"id":"B1","school":"B","subject":"Maths"},{"id":"C1","school":"C","subject":"Maths"},{"id":"D1","school":"D","subject":"Maths"},{"id":"E1","school":"E","subject":"Maths"},{"id":"X1","school":"X","subject":"Maths"},{"id":"Y1","school":"Y","subject":"Maths"}],"teachers":[{"id":"T1","name":"Anu","own_post":0,"may_teach":["Maths"],"wishes":["X"]},{"id":"T2","name":"Biju","own_post":1,"may_teach":["Maths"],"wishes":["A","Y"]},{"id":"T3","name":"Chitra","own_post":2,"may_teach":["Maths"],"wishes":["E","B"]},{"id":"T4","name":"Deepa","own_post":3,"may_teach":["Maths"],"wishes":["C","Y"]},{"id":"T5","name":"Elsy","own_post":4,"may_teach":["Maths"],"wishes":["D"]}]},"swapped":[0,1,2,3,4],"circled":[5,0,4,2,3],"withdrawn":[4,1],"history":{"offers":[{"counts":{"requests":3,"swaps":{"granted":0,"first_choices":0},"circles":{"granted":3,"first_choices":1},"winner":"circles"},"total":3,"moved":[1,2,3]},{"counts":{"requests":2,"swaps":{"granted":0,"first_choices":0},"circles":{"granted":1,"first_choices":0},"winner":"circles"},"total":1,"moved":[3]}],"group_ends":[0,null,null,3],"cleared":[{"position":0,"group":{"kind":"chain","teachers":[1,0]},"moves":[{"who":1,"post":0,"offer":1}]},{"position":1,"group":{"kind":"circle","teachers":[2,4,3]},"moves":[{"who":2,"post":4,"offer":1},{"who":4,"post":3,"offer":1},{"who":3,"post":2,"offer":1}]},{"position":2,"group":{"kind":"chain","teachers":[3,2,1]},"moves":[{"who":3,"post":2,"offer":2},{"who":2,"post":1,"offer":2},{"who":1,"post":6,"offer":2}]}]},"offered":[5,1,2,6,4]}
