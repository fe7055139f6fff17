date: 1998
writer: Tame Huia
title: He kohinga kōrero
note: Made up for this sample.

He kohinga tēnei o ngā kōrero tawhito mō te whenua. Nā Hēmi Kara ēnei kupu.

“Ko taku kōrero tēnei ki a koe. Ko te whenua te oranga o te tangata, ā, e kore mātou e tuku i te whenua o ō mātou tūpuna.”

Kei te ora tonu ēnei kōrero. Kua hoki mai hoki te kākā ki te ngahere.
