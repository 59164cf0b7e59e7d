{"stet_version":2,"details":{"title":"Four days in Porto","start":"2027-05-10","planned_days":4,"agent":""},"traveler":{"name":"Maya Okafor","chair_name":"Power chair","chair_width":{"amount":"66","unit":"cm"},"clearance":{"amount":"5","unit":"cm"},"step_tolerance":{"amount":"4","unit":"cm"},"chair_weight":{"amount":"152","unit":"kg"},"body_weight":{"amount":"68","unit":"kg"}},"cards":[{"id":1,"kind":"transfer","day":0,"title":"Van from the airport","supplier":"Rota Livre Vans","venue":{"number":0,"left_as":[]},"nights":1,"claimed":"Adapted van with a rear ramp","has_no_lift":false,"extra_spots":[],"figures":[[{"usual":"gate"},{"amount":"84","unit":"cm"}],[{"usual":"curb"},{"amount":"2","unit":"cm"}],[{"usual":"ramp_width"},{"amount":"80","unit":"cm"}],[{"usual":"ramp_limit"},{"amount":"350","unit":"kg"}]],"measured_for":{"to":{"id":2,"venue":0}},"asked_on":"2027-01-04","agreed":{"supplier":"Rota Livre Vans","first_date":"2027-05-10","last_date":"2027-05-10","to":{"id":2,"name":"Hotel das Camélias","supplier":"Hotel das Camélias"},"is_withdrawn":false}},{"id":2,"kind":"room","day":0,"title":"Garden room","supplier":"Hotel das Camélias","venue":{"number":0,"left_as":[]},"nights":3,"claimed":"Fully accessible","has_no_lift":false,"extra_spots":[],"figures":[[{"usual":"entrance"},{"amount":"120","unit":"cm"}],[{"usual":"room_door"},{"amount":"85","unit":"cm"}],[{"usual":"bathroom_door"},{"amount":"760","unit":"mm"}],[{"usual":"highest_step"},{"amount":"2","unit":"cm"}],[{"usual":"shower_lip"},{"amount":"0","unit":"cm"}],[{"usual":"lift_door"},{"amount":"80","unit":"cm"}],[{"usual":"lift_limit"},{"amount":"630","unit":"kg"}]],"measured_for":{},"asked_on":"2027-01-04","agreed":{"supplier":"Hotel das Camélias","first_date":"2027-05-10","last_date":"2027-05-13","is_withdrawn":false}},{"id":3,"kind":"transfer","day":1,"title":"Van to the quay","supplier":"Rota Livre Vans","venue":{"number":0,"left_as":[]},"nights":1,"claimed":"Adapted van with a rear ramp","has_no_lift":false,"extra_spots":[],"figures":[[{"usual":"curb"},{"amount":"1","unit":"cm"}],[{"usual":"ramp_width"},{"amount":"80","unit":"cm"}],[{"usual":"ramp_limit"},{"amount":"350","unit":"kg"}]],"measured_for":{"from":{"id":2,"venue":0},"to":{"id":4,"venue":1}},"asked_on":"2027-01-04","agreed":{"supplier":"Rota Livre Vans","first_date":"2027-05-11","last_date":"2027-05-11","from":{"id":2,"name":"Hotel das Camélias","supplier":"Hotel das Camélias"},"to":{"id":4,"name":"Six bridges cruise","supplier":"Gaivota Cruises"},"is_withdrawn":false}},{"id":4,"kind":"outing","day":1,"title":"Six bridges cruise","supplier":"Lisbon Ferries","venue":{"number":1,"left_as":["gaivota cruises"]},"nights":1,"claimed":"","has_no_lift":false,"extra_spots":[{"label":"Toilet door","gauge":"width"}],"figures":[],"measured_for":{}},{"id":5,"kind":"transfer","day":1,"title":"Taxi back from the quay","supplier":"Andorinha Taxis","venue":{"number":0,"left_as":[]},"nights":1,"claimed":"Wheelchairs welcome","has_no_lift":false,"extra_spots":[],"figures":[],"measured_for":{"from":{"id":4,"venue":0},"to":{"id":2,"venue":0}}},{"id":6,"kind":"transfer","day":2,"title":"Van to the museum","supplier":"Rota Livre Vans","venue":{"number":0,"left_as":[]},"nights":1,"claimed":"Adapted van with a rear ramp","has_no_lift":false,"extra_spots":[],"figures":[[{"usual":"gate"},{"amount":"84","unit":"cm"}],[{"usual":"curb"},{"amount":"2","unit":"cm"}],[{"usual":"ramp_width"},{"amount":"80","unit":"cm"}],[{"usual":"ramp_limit"},{"amount":"350","unit":"kg"}]],"measured_for":{"from":{"id":2,"venue":0},"to":{"id":7,"venue":0}},"asked_on":"2027-01-04","agreed":{"supplier":"Rota Livre Vans","first_date":"2027-05-12","last_date":"2027-05-12","from":{"id":2,"name":"Hotel das Camélias","supplier":"Hotel das Camélias"},"to":{"id":7,"name":"Tile museum","supplier":"Casa do Azulejo Azul"},"is_withdrawn":false}},{"id":7,"kind":"outing","day":2,"title":"Tile museum","supplier":"Casa do Azulejo Azul","venue":{"number":0,"left_as":[]},"nights":1,"claimed":"Step-free throughout","has_no_lift":false,"extra_spots":[],"figures":[[{"usual":"entrance"},{"amount":"140","unit":"cm"}],[{"usual":"highest_step"},{"amount":"3","unit":"cm"}],[{"usual":"lift_door"},{"amount":"90","unit":"cm"}]],"measured_for":{},"asked_on":"2027-01-04"},{"id":8,"kind":"outing","day":2,"title":"Fado dinner","supplier":"Taberna da Viela","venue":{"number":0,"left_as":[]},"nights":1,"claimed":"Just one tiny step","has_no_lift":false,"extra_spots":[],"figures":[],"measured_for":{}},{"id":9,"kind":"transfer","day":2,"title":"Taxi back from dinner","supplier":"Andorinha Taxis","venue":{"number":0,"left_as":[]},"nights":1,"claimed":"Wheelchairs welcome","has_no_lift":false,"extra_spots":[],"figures":[],"measured_for":{"from":{"id":8,"venue":0},"to":{"id":2,"venue":0}}},{"id":10,"kind":"transfer","day":3,"title":"Van to the airport","supplier":"Rota Livre Vans","venue":{"number":0,"left_as":[]},"nights":1,"claimed":"Adapted van with a rear ramp","has_no_lift":false,"extra_spots":[],"figures":[[{"usual":"gate"},{"amount":"84","unit":"cm"}],[{"usual":"curb"},{"amount":"2","unit":"cm"}],[{"usual":"ramp_width"},{"amount":"80","unit":"cm"}],[{"usual":"ramp_limit"},{"amount":"350","unit":"kg"}]],"measured_for":{"from":{"id":2,"venue":0}},"asked_on":"2027-01-04"}],"backups":[{"id":11,"of":2,"title":"Sea room","supplier":"Hotel Miramar","venue":{"number":1,"left_as":["hotel ribeira"]},"claimed":"","has_no_lift":false,"extra_spots":[],"figures":[[{"usual":"entrance"},{"amount":"90","unit":"cm"}]],"measured_for":{}}],"next_id":12}