date: 1844-03-01
writer: Hēmi Kara
title: He reta ki a Kawana
note: Made up for this sample.

E hoa, e Kawana, tena koe. Kua tae mai tau pukapuka ki a matou. He pai nga korero o roto.

Ko taku korero tenei ki a koe. Ko te wenua te oranga o te tangata, a e kore matou e tuku i te wenua o o matou tupuna. Me haere mai koe ki konei, kia korero tahi tatou.

Heoi ano, na to hoa aroha.
