{"round":{"posts":[{"id":"A1","school":"A","subject":"Maths"},{"id":"B1","school":"GHSS 'West'","subject":"English"},{"id":"B2","school":"GHSS ‘West’","subject":"Maths"},{"id":"C1","school":"C","subject":"Maths"}],"teachers":[{"id":"T1","name":"Anu","own_post":0,"may_teach":["Maths"],"wishes":["GHSS 'West'"]},{"id":"T2","name":"Biju","own_post":3,"may_teach":["Maths"],"wishes":["GHSS ‘West’"]}]},"swapped":[0,3],"circled":[0,2],"withdrawn":[],"history":{"offers":[],"group_ends":[]}}
