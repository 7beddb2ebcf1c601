Employee ID,Name,Email,Job title,Department,Location,Start date,Manager
E-101,Ingrid Halvorsen,ingrid@alder.example,Managing Director,Leadership,Bristol,2014-02-03,
E-102,Marcus Oyelaran,marcus@alder.example,Operations Director,Operations,Bristol,2015-06-15,E-101
E-103,Maya Chen,maya@alder.example,Head of Design,Design,London,2016-09-05,E-101
E-104,Rafael Duarte,rafael@alder.example,Head of Sales,Sales,London,2017-01-16,E-101
E-105,Fatima Rahman,fatima@alder.example,Finance Director,Finance,Bristol,2016-04-18,E-101
E-106,Sam Lee,sam.lee@alder.example,Workshop Lead,Workshop,Bristol,2018-03-19,E-102
E-107,Sam Lee,samantha@alder.example,Showroom Manager,Sales,London,2019-10-14,E-104
E-108,Tomasz Wójcik,tomasz@alder.example,Joiner,Workshop,Bristol,2019-05-20,E-106
E-109,Aoife Brennan,aoife@alder.example,Upholsterer,Workshop,Bristol,2020-08-17,E-106
E-110,Kenji Mori,kenji@alder.example,Product Designer,Design,London,2020-01-13,E-103
E-111,Lucía Ferrer,lucia@alder.example,Junior Designer,Design,London,2023-09-18,E-103
E-112,Daniel Okafor,daniel@alder.example,Account Manager,Sales,London,2021-02-22,E-104
E-113,Hannah Weiss,hannah@alder.example,Sales Associate,Sales,London,2022-11-14,E-107
E-114,Omar Haddad,omar@alder.example,Accountant,Finance,Bristol,2021-07-19,E-105
E-115,Grace Mbeki,grace@alder.example,Payroll Officer,Finance,Bristol,2022-04-25,E-105
E-116,Theo Lindqvist,theo@alder.example,Logistics Lead,Operations,Bristol,2018-10-22,E-102
E-117,Nadia Petrova,nadia@alder.example,Buyer,Operations,Bristol,2023-03-13,E-102
E-118,Callum Reid,callum@alder.example,Driver,Operations,Bristol,2024-06-17,E-116
