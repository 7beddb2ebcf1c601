{"text":"ID,Name,Email\nE-101,Ingrid Halvorsen,\nE-201,Ann Roe,bad\nE-202,Bo Diaz,","has_header":false,"confirmed":{"copies":{}}}
