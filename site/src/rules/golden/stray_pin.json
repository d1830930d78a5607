{"sample":{"today":{"date":"2027-06-07","plan":{"setup":{"supply":{"generator":{"running":8000,"starting":12000},"l1":{"running":4000,"starting":7000},"l2":{"running":4000,"starting":7000},"l3":{"running":4000,"starting":7000},"outlets":[{"label":"1","wiring":"l1","limit":{"running":3600,"starting":7000},"is_dead":false}]},"crews":[{"name":"Carpenters","color":0,"credit":0}],"jobs":[{"id":1,"crew":"Carpenters","name":"Job 1","machines":[{"name":"Saw","draw":{"running":2000,"starting":4000},"is_three_phase":false}],"minutes":30,"window":{"from":420,"until":1020}}],"round":"hour"},"now":450,"turns":[{"job":1,"span":{"from":600,"until":660},"plugs":[{"machine":{"name":"Saw","draw":{"running":2000,"starting":4000},"is_three_phase":false},"outlet":"1","wiring":"l1"}],"is_pinned":true},{"job":1,"span":{"from":420,"until":450},"plugs":[{"machine":{"name":"Saw","draw":{"running":2000,"starting":4000},"is_three_phase":false},"outlet":"1","wiring":"l1"}],"is_pinned":false}]}},"earlier":[]},"own":{"today":{"date":"2027-06-07","plan":{"setup":{"supply":{"generator":{"running":8000,"starting":12000},"l1":{"running":4000,"starting":7000},"l2":{"running":4000,"starting":7000},"l3":{"running":4000,"starting":7000},"outlets":[{"label":"1","wiring":"l1","limit":{"running":3600,"starting":7000},"is_dead":false}]},"crews":[{"name":"Carpenters","color":0,"credit":0}],"jobs":[{"id":1,"crew":"Carpenters","name":"Job 1","machines":[{"name":"Saw","draw":{"running":2000,"starting":4000},"is_three_phase":false}],"minutes":30,"window":{"from":420,"until":1020}}],"round":"hour"},"now":450,"turns":[{"job":1,"span":{"from":600,"until":660},"plugs":[{"machine":{"name":"Saw","draw":{"running":2000,"starting":4000},"is_three_phase":false},"outlet":"1","wiring":"l1"}],"is_pinned":true},{"job":1,"span":{"from":420,"until":450},"plugs":[{"machine":{"name":"Saw","draw":{"running":2000,"starting":4000},"is_three_phase":false},"outlet":"1","wiring":"l1"}],"is_pinned":false}]}},"earlier":[]},"shows_own":true}
