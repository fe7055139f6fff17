ā,aa,ä
ē,ee,ë
ī,ii,ï
ō,oo,ö
ū,uu,ü
whenua,wenua
whānau,wānau
tupuna,tipuna
tūpuna,tīpuna
