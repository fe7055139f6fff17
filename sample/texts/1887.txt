date: 1887
writer: Wiremu Tai
title: Te kooti whenua
note: Made up for this sample.

I haere matou ki te kooti whenua. Otira kihai te tiati i mohio ki to matou reo. Ka korero au i nga whakapapa o te hapu. Otira kahore i tuhia. Ka hoki pouri matou ki te kainga.
