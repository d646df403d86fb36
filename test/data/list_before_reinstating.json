{"round":{"posts":[{"id":"KLM-1","school":"GHSS Kollam","subject":"Maths"},{"id":"TSR-1","school":"GHSS Thrissur","subject":"Maths"},{"id":"KTM-1","school":"GHSS Kottayam","subject":"Maths"},{"id":"PKD-1","school":"GHSS Palakkad","subject":"Maths"},{"id":"KNR-1","school":"GHSS Kannur","subject":"Maths"},{"id":"ALV-1","school":"GHSS Aluva","subject":"Maths"},{"id":"WYD-1","school":"GHS Kalpetta","subject":"Maths"},{"id":"TIR-1","school":"GHSS Tirur","subject":"Maths"}],"teachers":[{"id":"T01","name":"Latha Nair","own_post":0,"may_teach":["Maths"],"wishes":["GHSS Thrissur"]},{"id":"T02","name":"Biju Thomas","own_post":1,"may_teach":["Maths"],"wishes":["GHSS Kottayam","GHSS Palakkad"]},{"id":"T03","name":"Fathima Beevi","own_post":2,"may_teach":["Maths"],"wishes":["GHSS Kollam","GHSS Aluva"]},{"id":"T04","name":"Suresh Menon","own_post":3,"may_teach":["Maths"],"wishes":["GHSS Thrissur","GHSS Kannur"]},{"id":"T05","name":"Anitha Joseph","own_post":5,"may_teach":["Maths"],"wishes":["GHSS Kottayam"]},{"id":"T06","name":"Rahim Kutty","own_post":6,"may_teach":["Maths"],"wishes":["GHSS Thrissur"]},{"id":"T07","name":"Deepa Varma","own_post":7,"may_teach":["Maths"],"wishes":["GHSS Thrissur"]}]},"swapped":[0,3,5,1,2,6,7],"circled":[1,2,0,4,5,6,7],"withdrawn":[0,5,3],"history":{"offers":[{"counts":{"requests":4,"swaps":{"granted":2,"first_choices":1},"circles":{"granted":4,"first_choices":2},"winner":"circles"},"total":5,"moved":[1,2,4,6]}],"group_ends":[null,3]},"offered":[0,3,5,4,2,6,1]}
