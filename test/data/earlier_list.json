{"round":{"posts":[{"id":"A1","school":"A","subject":"Maths"},{"id":"B1","school":"B","subject":"Maths"},{"id":"B2","school":"B","subject":"MATHS"},{"id":"C1","school":"C","subject":"Maths"}],"teachers":[{"id":"T2","name":"Biju","own_post":1,"may_teach":["MATHS","Maths"],"wishes":["C"]},{"id":"T1","name":"Latha","own_post":0,"may_teach":["MATHS","Maths"],"wishes":["B"]}]},"swapped":[1,0],"circled":[3,1],"withdrawn":[0]}
