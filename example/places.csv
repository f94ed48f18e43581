name,kind,x,y
Charpara,village,461900,2706700
Kheyaghat,village,461500,2703300
Beelpar,village,464000,2704200
Majhipara,village,465900,2707000
Dakshin Gram,village,464300,2701300
Nayahat,village,468000,2704900
Shimultala,village,470300,2702000
Uttar Danga,village,469300,2707700
Union school,shelter,463300,2708100
Terrace college,shelter,471000,2706600
Bazar crossing,junction,466400,2703700
