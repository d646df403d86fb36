{"round":{"posts":[{"id":"KLM-1","school":"GHSS Kollam","subject":"Maths"},{"id":"TSR-1","school":"GHSS Thrissur","subject":"Maths"},{"id":"KTM-1","school":"GHSS Kottayam","subject":"Maths"}],"teachers":[{"id":"T01","name":"Latha Nair","own_post":0,"may_teach":["Maths"],"wishes":["GHSS Thrissur","GHSS Kottayam"]},{"id":"T02","name":"Biju Thomas","own_post":2,"may_teach":["Maths"],"wishes":["GHSS Kollam"]}]},"swapped":[2,0],"circled":[1,0],"withdrawn":[]}
