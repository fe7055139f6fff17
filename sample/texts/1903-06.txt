date: 1903-06
writer: Ana Pōhatu
title: Te kura hou
note: Made up for this sample.

Kua puare te kura hou. E toru tekau nga tamariki. Ka ako ratou ki te tuhituhi, ki te korero pukapuka. Otira kaua e wareware ki te reo o nga tipuna. Ma te whanau e korero Maori i te kainga.
