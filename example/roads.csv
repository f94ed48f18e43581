name,from,to,level,via
School road,Charpara,Union school,12.4,462300 2707600
Bank path,Charpara,Kheyaghat,,461700 2705600; 461300 2704400
Ghat road,Kheyaghat,Beelpar,11.6,462800 2703500
South lane,Kheyaghat,Dakshin Gram,,462600 2701900
Bazar road,Beelpar,Bazar crossing,11.4,465200 2703700
Creek lane,Dakshin Gram,Bazar crossing,11.0,465300 2702200
Marsh path,Majhipara,Union school,,464700 2707700
Upazila road,Bazar crossing,Nayahat,11.5,467300 2704100
Upazila road,Nayahat,Terrace college,12.2,469600 2705500
North road,Majhipara,Uttar Danga,11.3,467600 2707100
North road,Uttar Danga,Terrace college,,
East lane,Shimultala,Terrace college,,470900 2704100
