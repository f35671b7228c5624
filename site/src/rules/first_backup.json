{"classes":[{"name":"Otters","chart":{"room":{"style":"pairs","columns":2,"rows":1,"aisles":[],"gaps":[],"door":"right_front"},"pupils":[{"id":1,"name":"Ann","notes":{"height":"average","is_left_handed":false,"needs_front":false,"is_chatty":false,"keep_from":[],"remark":""},"desk":{"row":0,"column":0},"is_pinned":true},{"id":2,"name":"Bo","notes":{"height":"average","is_left_handed":true,"needs_front":false,"is_chatty":false,"keep_from":[],"remark":""},"desk":{"row":0,"column":1},"is_pinned":false}],"next_id":3},"earlier":[{"title":"Chart 1","ended":"2026-09-01","room":{"style":"pairs","columns":2,"rows":1,"aisles":[],"gaps":[],"door":"right_front"},"seats":[{"pupil_id":1,"desk":{"row":0,"column":0}},{"pupil_id":2,"desk":{"row":0,"column":1}}]}]}],"open":0}
