{"today":{"date":"2027-06-11","plan":{"setup":{"supply":{"generator":{"running":16000,"starting":28000},"l1":{"running":6000,"starting":11000},"l2":{"running":6000,"starting":11000},"l3":{"running":6000,"starting":11000},"outlets":[{"label":"1","wiring":"l1","limit":{"running":3600,"starting":7200},"is_dead":false},{"label":"2","wiring":"l1","limit":{"running":3600,"starting":7200},"is_dead":false},{"label":"3","wiring":"l2","limit":{"running":3600,"starting":7200},"is_dead":false},{"label":"4","wiring":"l2","limit":{"running":3600,"starting":7200},"is_dead":false},{"label":"5","wiring":"l3","limit":{"running":3600,"starting":7200},"is_dead":false},{"label":"6","wiring":"l3","limit":{"running":3600,"starting":7200},"is_dead":false},{"label":"7","wiring":"three_phase","limit":{"running":11000,"starting":22000},"is_dead":false},{"label":"8","wiring":"three_phase","limit":{"running":11000,"starting":22000},"is_dead":false}]},"crews":[{"name":"Concreters","color":0,"credit":0},{"name":"Screeders","color":1,"credit":60},{"name":"Plasterers","color":2,"credit":0}],"jobs":[{"id":1,"crew":"Concreters","name":"Job 1","machines":[{"name":"Pump","draw":{"running":9000,"starting":15000},"is_three_phase":true}],"minutes":60,"window":{"from":600,"until":720}},{"id":2,"crew":"Screeders","name":"Job 2","machines":[{"name":"Pump","draw":{"running":9000,"starting":15000},"is_three_phase":true}],"minutes":60,"window":{"from":600,"until":720}},{"id":3,"crew":"Plasterers","name":"Job 3","machines":[{"name":"Pump","draw":{"running":9000,"starting":15000},"is_three_phase":true}],"minutes":60,"window":{"from":600,"until":720}}],"round":"hour","stranded":[]},"now":0,"turns":[{"job":2,"span":{"from":600,"until":660},"plugs":[{"machine":{"name":"Pump","draw":{"running":9000,"starting":15000},"is_three_phase":true},"outlet":"7","wiring":"three_phase"}],"is_pinned":false},{"job":1,"span":{"from":660,"until":720},"plugs":[{"machine":{"name":"Pump","draw":{"running":9000,"starting":15000},"is_three_phase":true},"outlet":"8","wiring":"three_phase"}],"is_pinned":false}]}},"earlier":[{"date":"2027-06-08","plan":{"setup":{"supply":{"generator":{"running":16000,"starting":28000},"l1":{"running":6000,"starting":11000},"l2":{"running":6000,"starting":11000},"l3":{"running":6000,"starting":11000},"outlets":[{"label":"1","wiring":"l1","limit":{"running":3600,"starting":7200},"is_dead":false},{"label":"2","wiring":"l1","limit":{"running":3600,"starting":7200},"is_dead":false},{"label":"3","wiring":"l2","limit":{"running":3600,"starting":7200},"is_dead":false},{"label":"4","wiring":"l2","limit":{"running":3600,"starting":7200},"is_dead":false},{"label":"5","wiring":"l3","limit":{"running":3600,"starting":7200},"is_dead":false},{"label":"6","wiring":"l3","limit":{"running":3600,"starting":7200},"is_dead":false},{"label":"7","wiring":"three_phase","limit":{"running":11000,"starting":22000},"is_dead":false},{"label":"8","wiring":"three_phase","limit":{"running":11000,"starting":22000},"is_dead":false}]},"crews":[{"name":"Concreters","color":0,"credit":0},{"name":"Screeders","color":1,"credit":0},{"name":"Plasterers","color":2,"credit":0}],"jobs":[{"id":1,"crew":"Concreters","name":"Job 1","machines":[{"name":"Pump","draw":{"running":9000,"starting":15000},"is_three_phase":true}],"minutes":60,"window":{"from":600,"until":720}},{"id":2,"crew":"Screeders","name":"Job 2","machines":[{"name":"Pump","draw":{"running":9000,"starting":15000},"is_three_phase":true}],"minutes":60,"window":{"from":600,"until":720}},{"id":3,"crew":"Plasterers","name":"Job 3","machines":[{"name":"Pump","draw":{"running":9000,"starting":15000},"is_three_phase":true}],"minutes":60,"window":{"from":600,"until":720}}],"round":"hour","stranded":[]},"now":1440,"turns":[]}},{"date":"2027-06-09","plan":{"setup":{"supply":{"generator":{"running":16000,"starting":28000},"l1":{"running":6000,"starting":11000},"l2":{"running":6000,"starting":11000},"l3":{"running":6000,"starting":11000},"outlets":[{"label":"1","wiring":"l1","limit":{"running":3600,"starting":7200},"is_dead":false},{"label":"2","wiring":"l1","limit":{"running":3600,"starting":7200},"is_dead":false},{"label":"3","wiring":"l2","limit":{"running":3600,"starting":7200},"is_dead":false},{"label":"4","wiring":"l2","limit":{"running":3600,"starting":7200},"is_dead":false},{"label":"5","wiring":"l3","limit":{"running":3600,"starting":7200},"is_dead":false},{"label":"6","wiring":"l3","limit":{"running":3600,"starting":7200},"is_dead":false},{"label":"7","wiring":"three_phase","limit":{"running":11000,"starting":22000},"is_dead":false},{"label":"8","wiring":"three_phase","limit":{"running":11000,"starting":22000},"is_dead":false}]},"crews":[{"name":"Concreters","color":0,"credit":60},{"name":"Screeders","color":1,"credit":60},{"name":"Plasterers","color":2,"credit":60}],"jobs":[{"id":1,"crew":"Concreters","name":"Job 1","machines":[{"name":"Pump","draw":{"running":9000,"starting":15000},"is_three_phase":true}],"minutes":60,"window":{"from":600,"until":720}},{"id":2,"crew":"Screeders","name":"Job 2","machines":[{"name":"Pump","draw":{"running":9000,"starting":15000},"is_three_phase":true}],"minutes":60,"window":{"from":600,"until":720}},{"id":3,"crew":"Plasterers","name":"Job 3","machines":[{"name":"Pump","draw":{"running":9000,"starting":15000},"is_three_phase":true}],"minutes":60,"window":{"from":600,"until":720}}],"round":"hour","stranded":[]},"now":1440,"turns":[{"job":1,"span":{"from":600,"until":660},"plugs":[{"machine":{"name":"Pump","draw":{"running":9000,"starting":15000},"is_three_phase":true},"outlet":"7","wiring":"three_phase"}],"is_pinned":false},{"job":2,"span":{"from":660,"until":720},"plugs":[{"machine":{"name":"Pump","draw":{"running":9000,"starting":15000},"is_three_phase":true},"outlet":"8","wiring":"three_phase"}],"is_pinned":false}]}},{"date":"2027-06-10","plan":{"setup":{"supply":{"generator":{"running":16000,"starting":28000},"l1":{"running":6000,"starting":11000},"l2":{"running":6000,"starting":11000},"l3":{"running":6000,"starting":11000},"outlets":[{"label":"1","wiring":"l1","limit":{"running":3600,"starting":7200},"is_dead":false},{"label":"2","wiring":"l1","limit":{"running":3600,"starting":7200},"is_dead":false},{"label":"3","wiring":"l2","limit":{"running":3600,"starting":7200},"is_dead":false},{"label":"4","wiring":"l2","limit":{"running":3600,"starting":7200},"is_dead":false},{"label":"5","wiring":"l3","limit":{"running":3600,"starting":7200},"is_dead":false},{"label":"6","wiring":"l3","limit":{"running":3600,"starting":7200},"is_dead":false},{"label":"7","wiring":"three_phase","limit":{"running":11000,"starting":22000},"is_dead":false},{"label":"8","wiring":"three_phase","limit":{"running":11000,"starting":22000},"is_dead":false}]},"crews":[{"name":"Concreters","color":0,"credit":0},{"name":"Screeders","color":1,"credit":0},{"name":"Plasterers","color":2,"credit":120}],"jobs":[{"id":1,"crew":"Concreters","name":"Job 1","machines":[{"name":"Pump","draw":{"running":9000,"starting":15000},"is_three_phase":true}],"minutes":60,"window":{"from":600,"until":720}},{"id":2,"crew":"Screeders","name":"Job 2","machines":[{"name":"Pump","draw":{"running":9000,"starting":15000},"is_three_phase":true}],"minutes":60,"window":{"from":600,"until":720}},{"id":3,"crew":"Plasterers","name":"Job 3","machines":[{"name":"Pump","draw":{"running":9000,"starting":15000},"is_three_phase":true}],"minutes":60,"window":{"from":600,"until":720}}],"round":"hour","stranded":[]},"now":1440,"turns":[{"job":3,"span":{"from":600,"until":660},"plugs":[{"machine":{"name":"Pump","draw":{"running":9000,"starting":15000},"is_three_phase":true},"outlet":"7","wiring":"three_phase"}],"is_pinned":false},{"job":1,"span":{"from":660,"until":720},"plugs":[{"machine":{"name":"Pump","draw":{"running":9000,"starting":15000},"is_three_phase":true},"outlet":"8","wiring":"three_phase"}],"is_pinned":false}]}}]}
