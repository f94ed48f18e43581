name,kind,x,y,people
Charpara,village,461900,2706700,1800
Kheyaghat,village,461500,2703300,950
Beelpar,village,464000,2704200,2400
Majhipara,village,465900,2707000,1300
Dakshin Gram,village,464300,2701300,1100
Nayahat,village,468000,2704900,3200
Shimultala,village,470300,2702000,700
Uttar Danga,village,469300,2707700,600
Union school,shelter,463300,2708100,2500
Terrace college,shelter,471000,2706600,4000
Bazar crossing,junction,466400,2703700,
