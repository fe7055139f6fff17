date: 1884-02-09
writer: Te Etita
title: He reta tawhito
note: Made up for this sample.

Kua tono mai tetahi hoa kia taia ano tenei reta.

Ko taku korero tenei ki a koe. Ko te whenua te oranga o te tangata, a e kore matou e tuku i te whenua o o matou tupuna.
