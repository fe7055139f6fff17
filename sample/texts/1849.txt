date: 1849
title: He panui
note: Made up for this sample.

He panui tenei ki nga iwi katoa. Ka tu te hui ki te taha o te awa a te Mane. Mauria mai he kai, he kumara, he ika. Ko te wenua te take o te korero.
