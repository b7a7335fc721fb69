time;key;page;element;speech;duration
0.0;;Acasă;antet;Acasă, Primăria Dealul Ecoului, document. Antet, reper;3.9
4.4;Tab;;sigla;Primăria Dealul Ecoului, link;2.2
6.9;Tab;;cont;Contul meu, link;1.4
8.9;Tab;;consiliu;Hotărârile Consiliului Local, link;2.6
11.9;Tab;;urbanism;Urbanism și amenajarea teritoriului, link;3.0
15.4;Tab;;stare-civila;Stare civilă, link;1.5
17.2;Tab;;taxe;Taxe și impozite, link;1.7
19.5;Enter;Taxe și impozite;antet;Taxe și impozite, Primăria Dealul Ecoului, document. Antet, reper;4.6
24.5;Tab;;sigla;Primăria Dealul Ecoului, link;2.2
27.2;Tab;;cont;Contul meu, link;1.4
28.9;Tab;;consiliu;Hotărârile Consiliului Local, link;2.6
32.1;Tab;;urbanism;Urbanism și amenajarea teritoriului, link;3.0
35.5;Tab;;stare-civila;Stare civilă, link;1.5
37.5;Tab;;taxe;Taxe și impozite, link;1.7
39.5;Tab;;contact;Contact și program cu publicul, link;2.7
42.8;Tab;;ghid;Ghidul contribuabilului, PDF, link;2.6
45.8;Tab;;plata;Plătește online, link;1.6
47.9;Enter;Plata online;antet;Plata online, Primăria Dealul Ecoului, document. Antet, reper;4.4
52.6;Tab;;sigla;Primăria Dealul Ecoului, link;2.2
55.4;Tab;;cont;Contul meu, link;1.4
57.2;Tab;;consiliu;Hotărârile Consiliului Local, link;2.6
60.3;Tab;;urbanism;Urbanism și amenajarea teritoriului, link;3.0
63.6;Tab;;stare-civila;Stare civilă, link;1.5
65.7;Tab;;taxe;Taxe și impozite, link;1.7
67.8;Tab;;contact;Contact și program cu publicul, link;2.7
71.0;Tab;;taxa;Tipul taxei, casetă combinată;2.2
73.5;Space;;taxa;Impozit pe clădiri, selectat;2.2
76.3;;;antet;Plata online, Primăria Dealul Ecoului, document. Antet, reper;4.4
81.1;Tab;;sigla;Primăria Dealul Ecoului, link;2.2
83.8;Tab;;cont;Contul meu, link;1.4
85.5;Tab;;consiliu;Hotărârile Consiliului Local, link;2.6
88.7;H;;titlu;Plătește impozitul online, titlu de nivel 1;3.1
92.2;Tab;;taxa;Tipul taxei, casetă combinată;2.2
94.9;Tab;;rol;Număr de rol fiscal, câmp de editare;2.7
97.9;7;;rol;șapte;0.6
99.1;0;;rol;zero;0.6
100.1;9;;rol;nouă;0.6
101.2;Tab;;plateste;Plătește 214 lei, buton;1.8
103.3;Enter;;plateste;Plata a fost înregistrată. Vă mulțumim.;2.9
