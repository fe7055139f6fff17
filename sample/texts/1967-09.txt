date: 1967-09
writer: Rīria Wai
title: Ngaa koorero a te kuia
note: Made up for this sample.

Ka noho te kuia ki te taha o te ahi. Kei raro i toona keekee te kete. Ka whakarongo ngaa mokopuna ki ngaa koorero tawhito moo te kaakaa, moo te whenua, moo ngaa tuupuna.
