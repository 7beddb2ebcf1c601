Emp #,Full name,Work e-mail,Position,Team,Office,Joined,Reports to,Shirt size
E-101,Ingrid Halvorsen,ingrid@alder.example,Managing Director,Leadership,Bristol,3 Feb 2014,,M
e-102,  Marcus  Oyelaran,MARCUS@alder.example,Operations Director,Operations,Bristol,15/06/2015,Ingrid Halvorsen,XL
E-103,Maya Chen-Park,maya.park@alder.example,Creative Director,Design,London,2016-09-05,E-101,S
E-120,Jonas Becker,jonas@alder.example,Engineering Lead,Digital,Leeds,18 Jan 2027,Priya Nair,L
E-121,Amara Diallo,amara@alder.example,Web Developer,Digital,Leeds,25 Jan 2027,Jonas Becker,M
E-119,Priya Nair,priya at alder.example,Head of Digital,Digital,Leeds,4 Jan 2027,Ingrid Halvorsen,S
E-113,Hannah Weiss,hannah@alder.example,Online Merchandiser,Digital,Leeds,14/11/2022,Priya Nair,M
E-105,Fatima Rahman,fatima@alder.example,Finance Director,Finance,,,E-101,M
E-108,Tomasz Wójcik,tomasz@alder.example,Senior Joiner,Workshop,Bristol,20 May 2019,E-106,L
E-122,Elif Kaya,elif@alder.example,Finishing Apprentice,Workshop,Bristol,11 Jan 2027,Ruth Abara,S
E-123,Ruth Abara,ruth@alder.example,Finishing Lead,Workshop,Bristol,"January 4, 2027",sam.lee@alder.example,M
E-110,Kenji Mori,kenji@alder.example,Product Designer,Design,London,13.01.2020,Maya Chen,M
E-111,Lucía Ferrer,lucia@alder.example,Designer,Design,Remote,18 Sep 2023,Kenji Mori,S
E-124,Ben Whitlock,ben@alder.example,Sales Associate,Sales,London,18 Jan 2027,Sam Lee,L
E-125,Yara Mansour,yara@alder.example,Trade Sales Lead,Sales,London,1 Feb 2027,Rafeal Duarte,M
E-112,Daniel Okafor,daniel@alder.example,Key Account Manager,Sales,London,22 Feb 2021,E-104,L
,Omar Haddad,omar@alder.example,Senior Accountant,Finance,Bristol,19 Jul 2021,Fatima Rahman,L
E-126,Isla MacLeod,isla@alder.example,Credit Controller,Finance,Bristol,02/03/2027,Fatima Rahman,S
E-115,Grace Mbeki,grace@alder.example,Payroll Manager,Finance,,25 Apr 2022,,M
E-127,Mateo Rossi,mateo@alder.example,Textile Designer,Design,London,2027-01-11,Maya Chen-Park,M
E-117,Nadia Petrova,nadia@alder.example,Buyer, Timber,Operations,Bristol,13 Mar 2023,Marcus Oyelaran,S
E-116,Theo Lindqvist,theo@alder.example,Logistics Manager,Operations,Bristol,22 Oct 2018,Callum Reid,XL
E-128,Wen Zhao,wen@alder.example,Warehouse Assistant,Operations,Bristol,14-Dec-26,E-116,M
E-109,Aoife Brennan,aoife@alder.example,Upholsterer,Workshop,Bristol,17 Aug 2020,E-106,M
E-112,Daniel Okafor,daniel@alder.example,Account Director,Sales,Manchester,22 Feb 2021,E-104,L
E-129,Noor Siddiqui,noor@alder.example,People Partner,Leadership,Bristol,7 Dec 2026,ingrid@alder.example,S
E-128,Wen Zhao,wen@alder.example,Warehouse Assistant,Operations,Bristol,14-Dec-26,E-116,M
E-104,Rafael Duarte,rafael@alder.example,Commercial Director,Sales,London,16 Jan 2017,E-101,L
