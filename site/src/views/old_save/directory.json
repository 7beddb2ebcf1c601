{"people":[{"id":"E-101","name":"Ingrid Halvorsen","email":"ingrid@alder.example","title":"Managing Director","department":"Leadership","location":"Bristol","start_date":"2014-02-03","formerly":[]},{"id":"E-102","name":"Marcus Oyelaran","email":"marcus@alder.example","title":"Operations Director","department":"Operations","location":"Bristol","start_date":"2015-06-15","manager":0,"formerly":[]},{"id":"E-103","name":"Maya Chen","email":"maya@alder.example","title":"Head of Design","department":"Design","location":"London","start_date":"2016-09-05","manager":0,"formerly":[]},{"id":"E-104","name":"Rafael Duarte","email":"rafael@alder.example","title":"Head of Sales","department":"Sales","location":"London","start_date":"2017-01-16","manager":0,"formerly":[]},{"id":"E-105","name":"Fatima Rahman","email":"fatima@alder.example","title":"Finance Director","department":"Finance","location":"Bristol","start_date":"2016-04-18","manager":0,"formerly":[]},{"id":"E-106","name":"Sam Lee","email":"sam.lee@alder.example","title":"Workshop Lead","department":"Workshop","location":"Bristol","start_date":"2018-03-19","manager":1,"formerly":[]},{"id":"E-107","name":"Sam Lee","email":"samantha@alder.example","title":"Showroom Manager","department":"Sales","location":"London","start_date":"2019-10-14","manager":3,"formerly":[]},{"id":"E-110","name":"Kenji Mori","email":"kenji@alder.example","title":"Product Designer","department":"Design","location":"London","start_date":"2020-01-13","manager":2,"formerly":[]},{"id":"E-111","name":"Lucía Ferrer","email":"lucia@alder.example","title":"Junior Designer","department":"Design","location":"London","start_date":"2023-09-18","manager":2,"formerly":[]},{"id":"E-112","name":"Daniel Okafor","email":"daniel@alder.example","title":"Account Manager","department":"Sales","location":"London","start_date":"2021-02-22","manager":3,"formerly":[]},{"id":"E-114","name":"Omar Haddad","email":"omar@alder.example","title":"Accountant","department":"Finance","location":"Bristol","start_date":"2021-07-19","manager":4,"formerly":[]},{"id":"E-115","name":"Grace Mbeki","email":"grace@alder.example","title":"Payroll Officer","department":"Finance","location":"Bristol","start_date":"2022-04-25","manager":4,"formerly":[]},{"id":"E-116","name":"Theo Lindqvist","email":"theo@alder.example","title":"Logistics Lead","department":"Operations","location":"Bristol","start_date":"2018-10-22","manager":1,"formerly":[]},{"id":"E-117","name":"Nadia Petrova","email":"nadia@alder.example","title":"Buyer","department":"Operations","location":"Bristol","start_date":"2023-03-13","manager":1,"formerly":[]},{"id":"E-108","name":"Tomasz Wójcik","email":"tomasz@alder.example","title":"Joiner","department":"Workshop","location":"Bristol","start_date":"2019-05-20","manager":5,"formerly":[]},{"id":"E-109","name":"Aoife Brennan","email":"aoife@alder.example","title":"Upholsterer","department":"Workshop","location":"Bristol","start_date":"2020-08-17","manager":5,"formerly":[]},{"id":"E-113","name":"Hannah Weiss","email":"hannah@alder.example","title":"Sales Associate","department":"Sales","location":"London","start_date":"2022-11-14","manager":6,"formerly":[]},{"id":"E-201","name":"Ann Roe","email":"ann@x.org","title":"","department":"","location":"","start_date":"","formerly":[]},{"id":"E-202","name":"Bo Diaz","email":"","title":"","department":"","location":"","start_date":"","formerly":[]}]}
