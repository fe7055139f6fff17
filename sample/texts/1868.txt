date: 1868
writer: Wiremu Tai
title: Te mahi witi
note: Made up for this sample.

Kua tupu te witi ki to matou whenua. Otira kahore he mira hei huri. Kua korero matou ki te Pakeha. Otira he nui rawa te utu. Otira ka kohikohi moni te iwi i tenei tau.
