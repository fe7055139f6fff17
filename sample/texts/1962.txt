date: 1962
writer: Pita Moana
title: Te haere ki te taaone
note: Made up for this sample.

I haere too maatou whaanau ki te taaone ki te kimi mahi. He tokoiti ngaa taangata e koorero Maaori ana i reira. Ka nui taku aroha ki te whenua i mahue.

I ngaa Raatapu ka hui maatou ki te waiata, ki te koorero Maaori. Ka tunua e taku whaea he keke.
