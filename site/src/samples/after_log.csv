time;key;element;speech;duration;stopped
0.0;;antet;Plata online, Primăria Dealul Ecoului, document. Antet, reper;4.4;
5.0;Tab;sari;Sari la formularul de plată, link;2.5;
8.1;Enter;taxa;Tipul taxei, casetă combinată;2.2;
11.1;Space;taxa;Impozit pe clădiri, selectat;2.2;
13.8;Tab;rol;Număr de rol fiscal, câmp de editare;2.7;
17.2;7;rol;șapte;0.6;
18.4;0;rol;zero;0.6;
19.5;9;rol;nouă;0.6;
20.8;Tab;an-inapoi;Anul anterior, buton;1.6;
22.8;Tab;an;Anul 2027, buton;1.4;
24.4;Tab;an-inainte;Anul următor, buton;1.6;
26.4;Down;suma;De plată: 214 lei;1.4;
28.6;Tab;termeni;Citește termenii, buton;1.8;
30.9;Enter;descarca;Termeni, dialog. Plata se înregistrează în două zile lucrătoare. Descarcă termenii, link;6.2;
37.7;Tab;tipareste;Tipărește, link;1.3;
38.7;Tab;politica;Politica de confidențialitate, link;2.6;
41.7;Tab;inchide;Închide, buton;1.2;
43.5;Tab;descarca;Descarcă termenii, link;1.8;
44.6;Esc;termeni;Citește termenii, buton;1.8;
46.9;Tab;acord;Sunt de acord cu termenii, casetă de bifat, nebifată;3.8;
51.5;Space;acord;bifată;0.7;
52.8;Tab;plateste;Plătește 214 lei, buton;1.8;
54.9;Enter;plateste;Plata a fost înregistrată. Vă mulțumim.;2.9;
