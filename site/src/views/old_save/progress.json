{"step":"paste","headers":["ID","Name","Email"],"settings":{"roles":["id","name","email"],"key":"id","blanks":"leave_alone","date_order":"ask","scope":"everyone"},"repairs":{"by_pasted":{"[\"E-201\",\"Ann Roe\",\"bad\"]":["E-201","Ann Roe","ann@x.org"]},"apart":[]},"tried":{"by_pasted":{"[\"E-201\",\"Ann Roe\",\"bad\"]":["E-201","Ann Roe","ann@x.org"]},"apart":[]},"receipts":[{"tally":{"added":2,"updated":0,"unchanged":1,"rejected":0},"added":[17,18],"updated":[],"rejected_rows":[],"leavers":[]}],"ticks":{"ticks":[]},"earlier_leavers":[{"person":{"place":17,"id":"E-118","name":"Callum Reid","email":"callum@alder.example","title":"Driver","department":"Operations","location":"Bristol","start_date":"2024-06-17","manager_handle":"E-116","manager_name":"Theo Lindqvist"},"formerly":[],"heir":12}],"is_header_switched":true,"set_aside":{"headers":["ID","Name","Email"],"settings":{"roles":["id","name","email"],"key":"id","blanks":"leave_alone","date_order":"ask","scope":"everyone"},"ticks":{"ticks":[{"id":"E-117","email":"nadia@alder.example","name":"Nadia Petrova"}]}},"are_repairs_imported":true}
