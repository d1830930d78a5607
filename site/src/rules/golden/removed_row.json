{"today":{"date":"2027-03-01","plan":{"setup":{"supply":{"generator":{"running":8000,"starting":28000},"l1":{"running":6000,"starting":11000},"l2":{"running":6000,"starting":11000},"l3":{"running":6000,"starting":11000},"outlets":[{"label":"2","wiring":"l1","limit":{"running":3600,"starting":7200},"is_dead":false},{"label":"1","wiring":"l2","limit":{"running":3600,"starting":7200},"is_dead":false},{"label":"4","wiring":"l2","limit":{"running":3600,"starting":7200},"is_dead":false},{"label":"5","wiring":"l3","limit":{"running":3600,"starting":7200},"is_dead":false},{"label":"6","wiring":"l3","limit":{"running":3600,"starting":7200},"is_dead":false},{"label":"7","wiring":"three_phase","limit":{"running":11000,"starting":22000},"is_dead":true},{"label":"8","wiring":"three_phase","limit":{"running":11000,"starting":22000},"is_dead":true}]},"crews":[{"name":"Tilers","color":0,"credit":0},{"name":"Concreters","color":1,"credit":0}],"jobs":[{"id":1,"crew":"Tilers","name":"Tilers","machines":[{"name":"Saw","draw":{"running":2000,"starting":4000},"is_three_phase":false}],"minutes":120,"window":{"from":600,"until":840}},{"id":2,"crew":"Concreters","name":"Concreters","machines":[{"name":"Pump","draw":{"running":9000,"starting":15000},"is_three_phase":true}],"minutes":120,"window":{"from":600,"until":720}}],"round":"hour","stranded":[{"id":2,"crew":"Concreters","name":"Concreters","machines":[{"name":"Pump","draw":{"running":9000,"starting":15000},"is_three_phase":true}],"minutes":120,"window":{"from":600,"until":720}}],"started_at":540,"histories":[],"relabelings":[{"at":630,"labels":[{"was":"1","becomes":"1 (removed)"},{"was":"3","becomes":"1"}]}]},"now":630,"turns":[{"job":1,"span":{"from":600,"until":630},"plugs":[{"machine":{"name":"Saw","draw":{"running":2000,"starting":4000},"is_three_phase":false},"outlet":"1","wiring":"l1"}],"is_pinned":false,"is_cut":false},{"job":1,"span":{"from":630,"until":720},"plugs":[{"machine":{"name":"Saw","draw":{"running":2000,"starting":4000},"is_three_phase":false},"outlet":"2","wiring":"l1"}],"is_pinned":false,"is_cut":false}]},"told":[{"crew":"Concreters","jobs":[{"id":2,"crew":"Concreters","name":"Concreters","machines":[{"name":"Pump","draw":{"running":9000,"starting":15000},"is_three_phase":true}],"minutes":120,"window":{"from":600,"until":720}}],"turns":[]},{"crew":"Tilers","jobs":[{"id":1,"crew":"Tilers","name":"Tilers","machines":[{"name":"Saw","draw":{"running":2000,"starting":4000},"is_three_phase":false}],"minutes":120,"window":{"from":600,"until":840}}],"turns":[{"job":1,"span":{"from":600,"until":630},"plugs":[{"machine":{"name":"Saw","draw":{"running":2000,"starting":4000},"is_three_phase":false},"outlet":"1","wiring":"l1"}],"is_pinned":false,"is_cut":false},{"job":1,"span":{"from":630,"until":720},"plugs":[{"machine":{"name":"Saw","draw":{"running":2000,"starting":4000},"is_three_phase":false},"outlet":"2","wiring":"l1"}],"is_pinned":false,"is_cut":false}]}],"has_kept_turns":true},"earlier":[]}
