date: 1994-05-20
writer: Hana Kōtuku
title: Te kōhanga reo
note: Made up for this sample.

Ka haere aku tamariki ki te kōhanga reo ia rā. Ka kōrero Māori rātou i te ao, i te pō. Ka āwhina te whānau katoa.

I te huritau o Tama ka kai mātou i te keke. Ka whakakoekoea tōna kēkē e tōna tuahine, ā, ka kata ia. He kōrero pai tēnei mō te whānau.
