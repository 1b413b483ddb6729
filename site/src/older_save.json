{"survey":{"trips":[{"id":{"date":"2027-01-05","bus":"B1","departs":420,"route":"5","direction":"Out"},"sheet":{"starting":0,"stops":[{"name":"A","boardings":{"riders":10,"is_pinned":false},"exits":{"riders":0,"is_pinned":false},"certainty":"fair"},{"name":"B","boardings":{"riders":0,"is_pinned":false},"exits":{"riders":7,"is_pinned":false},"certainty":"fair"}],"carried":3},"status":"waiting","is_start_zero":false,"answers":[],"is_sample":false},{"id":{"date":"2027-01-05","bus":"B1","departs":450,"route":"5","direction":"Out"},"sheet":{"starting":3,"stops":[{"name":"A","boardings":{"riders":5,"is_pinned":false},"exits":{"riders":0,"is_pinned":false},"certainty":"fair"},{"name":"B","boardings":{"riders":0,"is_pinned":false},"exits":{"riders":5,"is_pinned":false},"certainty":"fair"}],"carried":0},"status":"waiting","set_aside":{"starting":0,"carried":0},"is_start_zero":false,"answers":[],"is_sample":false},{"id":{"date":"2027-01-05","bus":"B1","departs":480,"route":"5","direction":"Out"},"sheet":{"starting":0,"stops":[{"name":"A","boardings":{"riders":4,"is_pinned":false},"exits":{"riders":0,"is_pinned":false},"certainty":"fair"},{"name":"B","boardings":{"riders":0,"is_pinned":false},"exits":{"riders":4,"is_pinned":false},"certainty":"fair"}],"carried":0},"status":{"accepted":[{"boardings":4,"exits":0},{"boardings":0,"exits":4}]},"is_start_zero":true,"answers":[],"is_sample":false},{"id":{"date":"2027-01-05","bus":"B1","departs":720,"route":"5","direction":"Out"},"sheet":{"starting":0,"stops":[{"name":"A","boardings":{"riders":10,"is_pinned":false},"exits":{"riders":0,"is_pinned":false},"certainty":"fair"},{"name":"B","boardings":{"riders":0,"is_pinned":false},"exits":{"riders":3,"is_pinned":false},"certainty":"fair"}],"carried":0},"status":"recounted","is_start_zero":false,"answers":[{"date":"2027-01-07","bus":"B1","departs":720,"route":"5","direction":"Out"}],"is_sample":false},{"id":{"date":"2027-01-05","bus":"B14","departs":430,"route":"7","direction":"Outbound"},"sheet":{"starting":0,"stops":[{"name":"Central Station","boardings":{"riders":30,"is_pinned":false},"exits":{"riders":0,"is_pinned":false},"certainty":"sure"},{"name":"Market Hall","boardings":{"riders":11,"is_pinned":false},"exits":{"riders":7,"is_pinned":false},"certainty":"guess"},{"name":"Library","boardings":{"riders":6,"is_pinned":false},"exits":{"riders":7,"is_pinned":false},"certainty":"sure"},{"name":"Mill Bridge","boardings":{"riders":8,"is_pinned":false},"exits":{"riders":4,"is_pinned":false},"certainty":"sure"},{"name":"High School","boardings":{"riders":16,"is_pinned":false},"exits":{"riders":19,"is_pinned":false},"certainty":"guess"},{"name":"Elm Park","boardings":{"riders":1,"is_pinned":false},"exits":{"riders":6,"is_pinned":false},"certainty":"fair"},{"name":"Hospital","boardings":{"riders":3,"is_pinned":false},"exits":{"riders":22,"is_pinned":false},"certainty":"guess"},{"name":"Tannery Lane","boardings":{"riders":0,"is_pinned":false},"exits":{"riders":5,"is_pinned":false},"certainty":"sure"},{"name":"Old Chapel","boardings":{"riders":3,"is_pinned":false},"exits":{"riders":11,"is_pinned":false},"certainty":"fair"},{"name":"Fish Quay","boardings":{"riders":2,"is_pinned":false},"exits":{"riders":2,"is_pinned":false},"certainty":"sure"},{"name":"Ferry Pier","boardings":{"riders":0,"is_pinned":false},"exits":{"riders":6,"is_pinned":false},"certainty":"fair"}],"carried":0},"status":"waiting","is_start_zero":false,"answers":[],"is_sample":true},{"id":{"date":"2027-01-05","bus":"B14","departs":475,"route":"7","direction":"Inbound"},"sheet":{"starting":0,"stops":[{"name":"Ferry Pier","boardings":{"riders":9,"is_pinned":false},"exits":{"riders":0,"is_pinned":false},"certainty":"sure"},{"name":"Fish Quay","boardings":{"riders":6,"is_pinned":false},"exits":{"riders":1,"is_pinned":false},"certainty":"sure"},{"name":"Old Chapel","boardings":{"riders":7,"is_pinned":false},"exits":{"riders":2,"is_pinned":false},"certainty":"fair"},{"name":"Tannery Lane","boardings":{"riders":9,"is_pinned":false},"exits":{"riders":0,"is_pinned":false},"certainty":"sure"},{"name":"Hospital","boardings":{"riders":12,"is_pinned":false},"exits":{"riders":8,"is_pinned":false},"certainty":"fair"},{"name":"Elm Park","boardings":{"riders":4,"is_pinned":false},"exits":{"riders":2,"is_pinned":false},"certainty":"fair"},{"name":"High School","boardings":{"riders":12,"is_pinned":false},"exits":{"riders":8,"is_pinned":false},"certainty":"sure"},{"name":"Mill Bridge","boardings":{"riders":0,"is_pinned":false},"exits":{"riders":3,"is_pinned":false},"certainty":"sure"},{"name":"Library","boardings":{"riders":4,"is_pinned":false},"exits":{"riders":4,"is_pinned":false},"certainty":"fair"},{"name":"Market Hall","boardings":{"riders":3,"is_pinned":false},"exits":{"riders":15,"is_pinned":false},"certainty":"sure"},{"name":"Central Station","boardings":{"riders":0,"is_pinned":false},"exits":{"riders":23,"is_pinned":false},"certainty":"fair"}],"carried":0},"status":{"accepted":[{"boardings":9,"exits":0},{"boardings":6,"exits":1},{"boardings":7,"exits":2},{"boardings":9,"exits":0},{"boardings":12,"exits":8},{"boardings":4,"exits":2},{"boardings":12,"exits":8},{"boardings":0,"exits":3},{"boardings":4,"exits":4},{"boardings":3,"exits":15},{"boardings":0,"exits":23}]},"is_start_zero":false,"answers":[],"is_sample":true},{"id":{"date":"2027-01-05","bus":"B22","departs":485,"route":"12","direction":"Eastbound"},"sheet":{"starting":0,"stops":[{"name":"University","boardings":{"riders":22,"is_pinned":false},"exits":{"riders":0,"is_pinned":false},"certainty":"sure"},{"name":"Science Park","boardings":{"riders":5,"is_pinned":false},"exits":{"riders":1,"is_pinned":false},"certainty":"sure"},{"name":"Observatory","boardings":{"riders":9,"is_pinned":false},"exits":{"riders":1,"is_pinned":false},"certainty":"sure"},{"name":"Kiln Street","boardings":{"riders":11,"is_pinned":false},"exits":{"riders":4,"is_pinned":false},"certainty":"sure"},{"name":"Town Hall","boardings":{"riders":12,"is_pinned":false},"exits":{"riders":9,"is_pinned":false},"certainty":"guess"},{"name":"Central Station","boardings":{"riders":8,"is_pinned":false},"exits":{"riders":21,"is_pinned":false},"certainty":"fair"},{"name":"Canal Basin","boardings":{"riders":7,"is_pinned":false},"exits":{"riders":6,"is_pinned":false},"certainty":"sure"},{"name":"Stadium","boardings":{"riders":2,"is_pinned":false},"exits":{"riders":12,"is_pinned":false},"certainty":"fair"},{"name":"Orchard Way","boardings":{"riders":3,"is_pinned":false},"exits":{"riders":8,"is_pinned":false},"certainty":"sure"},{"name":"Hilltop","boardings":{"riders":0,"is_pinned":false},"exits":{"riders":10,"is_pinned":false},"certainty":"sure"}],"carried":0},"status":"waiting","is_start_zero":false,"answers":[],"is_sample":true},{"id":{"date":"2027-01-05","bus":"B22","departs":530,"route":"12","direction":"Westbound"},"sheet":{"starting":0,"stops":[{"name":"Hilltop","boardings":{"riders":8,"is_pinned":false},"exits":{"riders":0,"is_pinned":false},"certainty":"fair"},{"name":"Orchard Way","boardings":{"riders":3,"is_pinned":false},"exits":{"riders":1,"is_pinned":false},"certainty":"fair"},{"name":"Stadium","boardings":{"riders":7,"is_pinned":false},"exits":{"riders":3,"is_pinned":false},"certainty":"sure"},{"name":"Canal Basin","boardings":{"riders":9,"is_pinned":false},"exits":{"riders":2,"is_pinned":false},"certainty":"fair"},{"name":"Central Station","boardings":{"riders":11,"is_pinned":false},"exits":{"riders":11,"is_pinned":false},"certainty":"guess"},{"name":"Town Hall","boardings":{"riders":9,"is_pinned":false},"exits":{"riders":9,"is_pinned":false},"certainty":"sure"},{"name":"Kiln Street","boardings":{"riders":4,"is_pinned":false},"exits":{"riders":8,"is_pinned":false},"certainty":"fair"},{"name":"Observatory","boardings":{"riders":1,"is_pinned":false},"exits":{"riders":8,"is_pinned":false},"certainty":"fair"},{"name":"Science Park","boardings":{"riders":0,"is_pinned":false},"exits":{"riders":5,"is_pinned":false},"certainty":"sure"},{"name":"University","boardings":{"riders":0,"is_pinned":false},"exits":{"riders":12,"is_pinned":false},"certainty":"sure"}],"carried":0},"status":"waiting","is_start_zero":false,"answers":[],"is_sample":true},{"id":{"date":"2027-01-05","bus":"B35","departs":560,"route":"31","direction":"Outbound"},"sheet":{"starting":0,"stops":[{"name":"Hospital","boardings":{"riders":12,"is_pinned":false},"exits":{"riders":0,"is_pinned":false},"certainty":"fair"},{"name":"Beech Grove","boardings":{"riders":2,"is_pinned":false},"exits":{"riders":2,"is_pinned":false},"certainty":"guess"},{"name":"Cemetery","boardings":{"riders":5,"is_pinned":false},"exits":{"riders":2,"is_pinned":false},"certainty":"fair"},{"name":"The Green","boardings":{"riders":0,"is_pinned":false},"exits":{"riders":13,"is_pinned":false},"certainty":"guess"},{"name":"Windmill","boardings":{"riders":3,"is_pinned":false},"exits":{"riders":3,"is_pinned":false},"certainty":"sure"},{"name":"Long Meadow","boardings":{"riders":1,"is_pinned":false},"exits":{"riders":9,"is_pinned":false},"certainty":"guess"},{"name":"Dairy Farm","boardings":{"riders":2,"is_pinned":false},"exits":{"riders":6,"is_pinned":false},"certainty":"fair"},{"name":"Upper Ash","boardings":{"riders":0,"is_pinned":false},"exits":{"riders":4,"is_pinned":false},"certainty":"sure"}],"carried":0},"status":"waiting","is_start_zero":false,"answers":[],"is_sample":true},{"id":{"date":"2027-01-05","bus":"B35","departs":600,"route":"31","direction":"Inbound"},"sheet":{"starting":0,"stops":[{"name":"Upper Ash","boardings":{"riders":4,"is_pinned":false},"exits":{"riders":0,"is_pinned":false},"certainty":"sure"},{"name":"Dairy Farm","boardings":{"riders":7,"is_pinned":false},"exits":{"riders":1,"is_pinned":false},"certainty":"sure"},{"name":"Long Meadow","boardings":{"riders":1,"is_pinned":false},"exits":{"riders":1,"is_pinned":false},"certainty":"fair"},{"name":"Windmill","boardings":{"riders":3,"is_pinned":false},"exits":{"riders":2,"is_pinned":false},"certainty":"sure"},{"name":"The Green","boardings":{"riders":4,"is_pinned":false},"exits":{"riders":2,"is_pinned":false},"certainty":"fair"},{"name":"Cemetery","boardings":{"riders":3,"is_pinned":false},"exits":{"riders":4,"is_pinned":false},"certainty":"sure"},{"name":"Beech Grove","boardings":{"riders":0,"is_pinned":false},"exits":{"riders":4,"is_pinned":false},"certainty":"sure"},{"name":"Hospital","boardings":{"riders":0,"is_pinned":false},"exits":{"riders":8,"is_pinned":false},"certainty":"sure"}],"carried":0},"status":{"accepted":[{"boardings":4,"exits":0},{"boardings":7,"exits":1},{"boardings":1,"exits":1},{"boardings":3,"exits":2},{"boardings":4,"exits":2},{"boardings":3,"exits":4},{"boardings":0,"exits":4},{"boardings":0,"exits":8}]},"is_start_zero":false,"answers":[],"is_sample":true},{"id":{"date":"2027-01-05","bus":"B41","departs":1000,"route":"24","direction":"Eastbound"},"sheet":{"starting":0,"stops":[{"name":"Airport","boardings":{"riders":17,"is_pinned":false},"exits":{"riders":0,"is_pinned":false},"certainty":"sure"},{"name":"Cargo Road","boardings":{"riders":8,"is_pinned":false},"exits":{"riders":0,"is_pinned":false},"certainty":"sure"},{"name":"Retail Park","boardings":{"riders":18,"is_pinned":false},"exits":{"riders":7,"is_pinned":false},"certainty":"guess"},{"name":"Westgate","boardings":{"riders":1,"is_pinned":false},"exits":{"riders":4,"is_pinned":false},"certainty":"sure"},{"name":"Museum","boardings":{"riders":5,"is_pinned":false},"exits":{"riders":3,"is_pinned":false},"certainty":"sure"},{"name":"Market Hall","boardings":{"riders":9,"is_pinned":false},"exits":{"riders":12,"is_pinned":false},"certainty":"guess"},{"name":"Corn Exchange","boardings":{"riders":1,"is_pinned":false},"exits":{"riders":9,"is_pinned":false},"certainty":"fair"},{"name":"Baths","boardings":{"riders":1,"is_pinned":false},"exits":{"riders":10,"is_pinned":false},"certainty":"sure"},{"name":"Eastfield","boardings":{"riders":0,"is_pinned":false},"exits":{"riders":10,"is_pinned":false},"certainty":"fair"}],"carried":0},"status":"waiting","is_start_zero":false,"answers":[],"is_sample":true},{"id":{"date":"2027-01-05","bus":"B41","departs":1045,"route":"24","direction":"Westbound"},"sheet":{"starting":0,"stops":[{"name":"Eastfield","boardings":{"riders":7,"is_pinned":false},"exits":{"riders":0,"is_pinned":false},"certainty":"sure"},{"name":"Baths","boardings":{"riders":7,"is_pinned":false},"exits":{"riders":0,"is_pinned":false},"certainty":"sure"},{"name":"Corn Exchange","boardings":{"riders":11,"is_pinned":false},"exits":{"riders":1,"is_pinned":false},"certainty":"sure"},{"name":"Market Hall","boardings":{"riders":20,"is_pinned":false},"exits":{"riders":3,"is_pinned":false},"certainty":"sure"},{"name":"Museum","boardings":{"riders":6,"is_pinned":false},"exits":{"riders":7,"is_pinned":false},"certainty":"sure"},{"name":"Westgate","boardings":{"riders":4,"is_pinned":false},"exits":{"riders":9,"is_pinned":false},"certainty":"sure"},{"name":"Retail Park","boardings":{"riders":5,"is_pinned":false},"exits":{"riders":16,"is_pinned":false},"certainty":"fair"},{"name":"Cargo Road","boardings":{"riders":1,"is_pinned":false},"exits":{"riders":3,"is_pinned":false},"certainty":"fair"},{"name":"Airport","boardings":{"riders":0,"is_pinned":false},"exits":{"riders":22,"is_pinned":false},"certainty":"fair"}],"carried":0},"status":{"accepted":[{"boardings":7,"exits":0},{"boardings":7,"exits":0},{"boardings":11,"exits":1},{"boardings":20,"exits":3},{"boardings":6,"exits":7},{"boardings":4,"exits":9},{"boardings":5,"exits":16},{"boardings":1,"exits":3},{"boardings":0,"exits":22}]},"is_start_zero":false,"answers":[],"is_sample":true},{"id":{"date":"2027-01-06","bus":"B1","departs":720,"route":"5","direction":"Out"},"sheet":{"starting":0,"stops":[{"name":"A","boardings":{"riders":8,"is_pinned":false},"exits":{"riders":0,"is_pinned":false},"certainty":"fair"},{"name":"B","boardings":{"riders":0,"is_pinned":false},"exits":{"riders":8,"is_pinned":false},"certainty":"fair"}],"carried":0},"status":{"accepted":[{"boardings":8,"exits":0},{"boardings":0,"exits":8}]},"is_start_zero":false,"answers":[],"is_sample":false},{"id":{"date":"2027-01-06","bus":"B14","departs":730,"route":"7","direction":"Outbound"},"sheet":{"starting":0,"stops":[{"name":"Central Station","boardings":{"riders":8,"is_pinned":false},"exits":{"riders":0,"is_pinned":false},"certainty":"sure"},{"name":"Market Hall","boardings":{"riders":7,"is_pinned":false},"exits":{"riders":2,"is_pinned":false},"certainty":"sure"},{"name":"Library","boardings":{"riders":6,"is_pinned":false},"exits":{"riders":1,"is_pinned":false},"certainty":"sure"},{"name":"Mill Bridge","boardings":{"riders":5,"is_pinned":false},"exits":{"riders":1,"is_pinned":false},"certainty":"fair"},{"name":"High School","boardings":{"riders":9,"is_pinned":false},"exits":{"riders":8,"is_pinned":false},"certainty":"sure"},{"name":"Elm Park","boardings":{"riders":1,"is_pinned":false},"exits":{"riders":6,"is_pinned":false},"certainty":"sure"},{"name":"Hospital","boardings":{"riders":5,"is_pinned":false},"exits":{"riders":8,"is_pinned":false},"certainty":"fair"},{"name":"Tannery Lane","boardings":{"riders":1,"is_pinned":false},"exits":{"riders":2,"is_pinned":false},"certainty":"fair"},{"name":"Old Chapel","boardings":{"riders":0,"is_pinned":false},"exits":{"riders":3,"is_pinned":false},"certainty":"fair"},{"name":"Fish Quay","boardings":{"riders":1,"is_pinned":false},"exits":{"riders":6,"is_pinned":false},"certainty":"fair"},{"name":"Ferry Pier","boardings":{"riders":0,"is_pinned":false},"exits":{"riders":6,"is_pinned":false},"certainty":"sure"}],"carried":0},"status":{"accepted":[{"boardings":8,"exits":0},{"boardings":7,"exits":2},{"boardings":6,"exits":1},{"boardings":5,"exits":1},{"boardings":9,"exits":8},{"boardings":1,"exits":6},{"boardings":5,"exits":8},{"boardings":1,"exits":2},{"boardings":0,"exits":3},{"boardings":1,"exits":6},{"boardings":0,"exits":6}]},"is_start_zero":false,"answers":[],"is_sample":true},{"id":{"date":"2027-01-06","bus":"B14","departs":775,"route":"7","direction":"Inbound"},"sheet":{"starting":0,"stops":[{"name":"Ferry Pier","boardings":{"riders":4,"is_pinned":false},"exits":{"riders":0,"is_pinned":false},"certainty":"fair"},{"name":"Fish Quay","boardings":{"riders":7,"is_pinned":false},"exits":{"riders":0,"is_pinned":false},"certainty":"sure"},{"name":"Old Chapel","boardings":{"riders":3,"is_pinned":false},"exits":{"riders":0,"is_pinned":false},"certainty":"fair"},{"name":"Tannery Lane","boardings":{"riders":1,"is_pinned":false},"exits":{"riders":1,"is_pinned":false},"certainty":"sure"},{"name":"Hospital","boardings":{"riders":9,"is_pinned":false},"exits":{"riders":4,"is_pinned":false},"certainty":"fair"},{"name":"Elm Park","boardings":{"riders":3,"is_pinned":false},"exits":{"riders":3,"is_pinned":false},"certainty":"sure"},{"name":"High School","boardings":{"riders":9,"is_pinned":false},"exits":{"riders":9,"is_pinned":false},"certainty":"sure"},{"name":"Mill Bridge","boardings":{"riders":5,"is_pinned":false},"exits":{"riders":3,"is_pinned":false},"certainty":"fair"},{"name":"Library","boardings":{"riders":3,"is_pinned":false},"exits":{"riders":3,"is_pinned":false},"certainty":"fair"},{"name":"Market Hall","boardings":{"riders":3,"is_pinned":false},"exits":{"riders":12,"is_pinned":false},"certainty":"sure"},{"name":"Central Station","boardings":{"riders":0,"is_pinned":false},"exits":{"riders":12,"is_pinned":false},"certainty":"fair"}],"carried":0},"status":{"accepted":[{"boardings":4,"exits":0},{"boardings":7,"exits":0},{"boardings":3,"exits":0},{"boardings":1,"exits":1},{"boardings":9,"exits":4},{"boardings":3,"exits":3},{"boardings":9,"exits":9},{"boardings":5,"exits":3},{"boardings":3,"exits":3},{"boardings":3,"exits":12},{"boardings":0,"exits":12}]},"is_start_zero":false,"answers":[],"is_sample":true},{"id":{"date":"2027-01-06","bus":"B18","departs":1030,"route":"7","direction":"Outbound"},"sheet":{"starting":0,"stops":[{"name":"Central Station","boardings":{"riders":20,"is_pinned":false},"exits":{"riders":0,"is_pinned":false},"certainty":"sure"},{"name":"Market Hall","boardings":{"riders":19,"is_pinned":false},"exits":{"riders":3,"is_pinned":false},"certainty":"guess"},{"name":"Library","boardings":{"riders":12,"is_pinned":false},"exits":{"riders":1,"is_pinned":false},"certainty":"sure"},{"name":"Mill Bridge","boardings":{"riders":6,"is_pinned":false},"exits":{"riders":5,"is_pinned":false},"certainty":"fair"},{"name":"High School","boardings":{"riders":18,"is_pinned":false},"exits":{"riders":14,"is_pinned":false},"certainty":"fair"},{"name":"Elm Park","boardings":{"riders":3,"is_pinned":false},"exits":{"riders":6,"is_pinned":false},"certainty":"sure"},{"name":"Hospital","boardings":{"riders":10,"is_pinned":false},"exits":{"riders":14,"is_pinned":false},"certainty":"guess"},{"name":"Tannery Lane","boardings":{"riders":2,"is_pinned":false},"exits":{"riders":17,"is_pinned":false},"certainty":"fair"},{"name":"Old Chapel","boardings":{"riders":1,"is_pinned":false},"exits":{"riders":5,"is_pinned":false},"certainty":"sure"},{"name":"Fish Quay","boardings":{"riders":2,"is_pinned":false},"exits":{"riders":12,"is_pinned":false},"certainty":"sure"},{"name":"Ferry Pier","boardings":{"riders":0,"is_pinned":false},"exits":{"riders":12,"is_pinned":false},"certainty":"fair"}],"carried":0},"status":"waiting","is_start_zero":false,"answers":[],"is_sample":true},{"id":{"date":"2027-01-06","bus":"B18","departs":1075,"route":"7","direction":"Inbound"},"sheet":{"starting":0,"stops":[{"name":"Ferry Pier","boardings":{"riders":5,"is_pinned":false},"exits":{"riders":0,"is_pinned":false},"certainty":"sure"},{"name":"Fish Quay","boardings":{"riders":7,"is_pinned":false},"exits":{"riders":2,"is_pinned":false},"certainty":"fair"},{"name":"Old Chapel","boardings":{"riders":11,"is_pinned":false},"exits":{"riders":1,"is_pinned":false},"certainty":"sure"},{"name":"Tannery Lane","boardings":{"riders":6,"is_pinned":false},"exits":{"riders":0,"is_pinned":false},"certainty":"sure"},{"name":"Hospital","boardings":{"riders":12,"is_pinned":false},"exits":{"riders":4,"is_pinned":false},"certainty":"sure"},{"name":"Elm Park","boardings":{"riders":4,"is_pinned":false},"exits":{"riders":3,"is_pinned":false},"certainty":"fair"},{"name":"High School","boardings":{"riders":15,"is_pinned":false},"exits":{"riders":10,"is_pinned":false},"certainty":"sure"},{"name":"Mill Bridge","boardings":{"riders":4,"is_pinned":false},"exits":{"riders":2,"is_pinned":false},"certainty":"sure"},{"name":"Library","boardings":{"riders":4,"is_pinned":false},"exits":{"riders":8,"is_pinned":false},"certainty":"sure"},{"name":"Market Hall","boardings":{"riders":2,"is_pinned":false},"exits":{"riders":16,"is_pinned":false},"certainty":"sure"},{"name":"Central Station","boardings":{"riders":0,"is_pinned":false},"exits":{"riders":24,"is_pinned":false},"certainty":"sure"}],"carried":0},"status":{"accepted":[{"boardings":5,"exits":0},{"boardings":7,"exits":2},{"boardings":11,"exits":1},{"boardings":6,"exits":0},{"boardings":12,"exits":4},{"boardings":4,"exits":3},{"boardings":15,"exits":10},{"boardings":4,"exits":2},{"boardings":4,"exits":8},{"boardings":2,"exits":16},{"boardings":0,"exits":24}]},"is_start_zero":false,"answers":[],"is_sample":true},{"id":{"date":"2027-01-06","bus":"B22","departs":905,"route":"12","direction":"Eastbound"},"sheet":{"starting":0,"stops":[{"name":"University","boardings":{"riders":17,"is_pinned":false},"exits":{"riders":0,"is_pinned":false},"certainty":"sure"},{"name":"Science Park","boardings":{"riders":5,"is_pinned":false},"exits":{"riders":2,"is_pinned":false},"certainty":"fair"},{"name":"Observatory","boardings":{"riders":5,"is_pinned":false},"exits":{"riders":2,"is_pinned":false},"certainty":"fair"},{"name":"Kiln Street","boardings":{"riders":9,"is_pinned":false},"exits":{"riders":4,"is_pinned":false},"certainty":"sure"},{"name":"Town Hall","boardings":{"riders":6,"is_pinned":false},"exits":{"riders":9,"is_pinned":false},"certainty":"sure"},{"name":"Central Station","boardings":{"riders":9,"is_pinned":false},"exits":{"riders":11,"is_pinned":false},"certainty":"fair"},{"name":"Canal Basin","boardings":{"riders":2,"is_pinned":false},"exits":{"riders":4,"is_pinned":false},"certainty":"sure"},{"name":"Stadium","boardings":{"riders":0,"is_pinned":false},"exits":{"riders":4,"is_pinned":false},"certainty":"sure"},{"name":"Orchard Way","boardings":{"riders":2,"is_pinned":false},"exits":{"riders":12,"is_pinned":false},"certainty":"sure"},{"name":"Hilltop","boardings":{"riders":0,"is_pinned":false},"exits":{"riders":7,"is_pinned":false},"certainty":"fair"}],"carried":0},"status":{"accepted":[{"boardings":17,"exits":0},{"boardings":5,"exits":2},{"boardings":5,"exits":2},{"boardings":9,"exits":4},{"boardings":6,"exits":9},{"boardings":9,"exits":11},{"boardings":2,"exits":4},{"boardings":0,"exits":4},{"boardings":2,"exits":12},{"boardings":0,"exits":7}]},"is_start_zero":false,"answers":[],"is_sample":true},{"id":{"date":"2027-01-06","bus":"B22","departs":950,"route":"12","direction":"Westbound"},"sheet":{"starting":0,"stops":[{"name":"Hilltop","boardings":{"riders":17,"is_pinned":false},"exits":{"riders":0,"is_pinned":false},"certainty":"sure"},{"name":"Orchard Way","boardings":{"riders":7,"is_pinned":false},"exits":{"riders":1,"is_pinned":false},"certainty":"fair"},{"name":"Stadium","boardings":{"riders":2,"is_pinned":false},"exits":{"riders":2,"is_pinned":false},"certainty":"guess"},{"name":"Canal Basin","boardings":{"riders":4,"is_pinned":false},"exits":{"riders":3,"is_pinned":false},"certainty":"fair"},{"name":"Central Station","boardings":{"riders":14,"is_pinned":false},"exits":{"riders":9,"is_pinned":false},"certainty":"sure"},{"name":"Town Hall","boardings":{"riders":7,"is_pinned":false},"exits":{"riders":13,"is_pinned":false},"certainty":"guess"},{"name":"Kiln Street","boardings":{"riders":5,"is_pinned":false},"exits":{"riders":4,"is_pinned":false},"certainty":"sure"},{"name":"Observatory","boardings":{"riders":6,"is_pinned":false},"exits":{"riders":5,"is_pinned":false},"certainty":"sure"},{"name":"Science Park","boardings":{"riders":0,"is_pinned":false},"exits":{"riders":5,"is_pinned":false},"certainty":"sure"},{"name":"University","boardings":{"riders":0,"is_pinned":false},"exits":{"riders":23,"is_pinned":false},"certainty":"sure"}],"carried":0},"status":"waiting","is_start_zero":false,"answers":[],"is_sample":true},{"id":{"date":"2027-01-06","bus":"B41","departs":1300,"route":"24","direction":"Eastbound"},"sheet":{"starting":0,"stops":[{"name":"Airport","boardings":{"riders":9,"is_pinned":false},"exits":{"riders":0,"is_pinned":false},"certainty":"guess"},{"name":"Cargo Road","boardings":{"riders":1,"is_pinned":false},"exits":{"riders":2,"is_pinned":false},"certainty":"sure"},{"name":"Retail Park","boardings":{"riders":2,"is_pinned":false},"exits":{"riders":4,"is_pinned":false},"certainty":"fair"},{"name":"Westgate","boardings":{"riders":0,"is_pinned":false},"exits":{"riders":8,"is_pinned":false},"certainty":"guess"},{"name":"Museum","boardings":{"riders":3,"is_pinned":false},"exits":{"riders":0,"is_pinned":false},"certainty":"sure"},{"name":"Market Hall","boardings":{"riders":14,"is_pinned":false},"exits":{"riders":1,"is_pinned":false},"certainty":"fair"},{"name":"Corn Exchange","boardings":{"riders":5,"is_pinned":false},"exits":{"riders":4,"is_pinned":false},"certainty":"fair"},{"name":"Baths","boardings":{"riders":0,"is_pinned":false},"exits":{"riders":7,"is_pinned":false},"certainty":"guess"},{"name":"Eastfield","boardings":{"riders":0,"is_pinned":false},"exits":{"riders":8,"is_pinned":false},"certainty":"sure"}],"carried":0},"status":"waiting","is_start_zero":false,"answers":[],"is_sample":true},{"id":{"date":"2027-01-07","bus":"B1","departs":720,"route":"5","direction":"Out"},"sheet":{"starting":0,"stops":[{"name":"A","boardings":{"riders":9,"is_pinned":false},"exits":{"riders":0,"is_pinned":false},"certainty":"fair"},{"name":"B","boardings":{"riders":0,"is_pinned":false},"exits":{"riders":9,"is_pinned":false},"certainty":"fair"}],"carried":0},"status":{"accepted":[{"boardings":9,"exits":0},{"boardings":0,"exits":9}]},"is_start_zero":false,"answers":[],"is_sample":false}]},"is_sample":false}