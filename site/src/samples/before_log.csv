time;key;element;speech;duration;stopped
0.0;;antet;Plata online, Primăria Dealul Ecoului, document. Antet, reper;4.4;
5.0;Tab;sigla;Primăria Dealul Ecoului, link;2.2;
7.7;Tab;contrast;Contrast mărit, link;1.6;
9.7;Tab;cont;Contul meu, link;1.4;
11.3;Tab;cauta;Caută pe site, câmp de căutare;2.3;
13.8;Tab;lupa;Caută, buton;1.1;
15.1;Tab;acasa;Acasă, link;1.0;
16.5;Tab;primar;Primarul și viceprimarul, link;2.3;
17.5;Tab;consiliu;Hotărârile Consiliului Local, link;2.6;
20.6;Tab;monitor;Monitorul Oficial Local, link;2.2;
21.9;Tab;transparenta;Transparență decizională, link;2.3;
24.8;Tab;urbanism;Urbanism și amenajarea teritoriului, link;3.0;
28.3;Tab;stare-civila;Stare civilă, link;1.5;
30.1;Tab;asistenta;Asistență socială, link;1.8;
32.2;Tab;achizitii;Achiziții publice, link;1.8;
33.0;Tab;taxe;Taxe și impozite, link;1.8;
35.3;Tab;contact;Contact și program cu publicul, link;2.7;
38.4;Tab;detalii-1;Citește mai mult, link;1.8;
40.4;Tab;detalii-2;Citește mai mult, link;1.8;
42.7;Tab;detalii-3;Citește mai mult, link;1.8;
44.8;Tab;ghid;Ghidul contribuabilului, PDF, link;2.6;
47.8;Tab;taxa;Tipul taxei, casetă combinată;2.2;
50.3;Space;taxa;Impozit pe clădiri, selectat;2.2;
54.3;;antet;Plata online, Primăria Dealul Ecoului, document. Antet, reper;4.4;57.8
60.6;Tab;sigla;Primăria Dealul Ecoului, link;2.2;
63.2;Tab;contrast;Contrast mărit, link;1.6;
64.3;Tab;cont;Contul meu, link;1.4;
65.0;Tab;cauta;Caută pe site, câmp de căutare;2.3;
66.0;Tab;lupa;Caută, buton;1.1;
66.7;Tab;acasa;Acasă, link;1.0;
68.1;Tab;primar;Primarul și viceprimarul, link;2.3;
70.9;Tab;consiliu;Hotărârile Consiliului Local, link;2.6;
72.5;Tab;monitor;Monitorul Oficial Local, link;2.2;
73.6;Tab;transparenta;Transparență decizională, link;2.3;
75.0;Tab;urbanism;Urbanism și amenajarea teritoriului, link;3.0;
76.7;Tab;stare-civila;Stare civilă, link;1.5;
77.8;Tab;asistenta;Asistență socială, link;1.8;
78.9;Tab;achizitii;Achiziții publice, link;1.8;
81.2;Tab;taxe;Taxe și impozite, link;1.8;
82.5;Tab;contact;Contact și program cu publicul, link;2.7;
83.8;Tab;detalii-1;Citește mai mult, link;1.8;
84.9;Tab;detalii-2;Citește mai mult, link;1.8;
87.1;Tab;detalii-3;Citește mai mult, link;1.8;
89.1;Tab;ghid;Ghidul contribuabilului, PDF, link;2.6;
92.2;Tab;taxa;Tipul taxei, casetă combinată;2.2;
94.7;Tab;rol;Număr de rol fiscal, câmp de editare;2.7;
97.8;7;rol;șapte;0.6;
99.2;0;rol;zero;0.6;
100.3;9;rol;nouă;0.6;
101.6;Tab;an-inapoi;Anul anterior, buton;1.6;
103.7;Tab;an;Anul 2027, buton;1.4;
105.8;Tab;an-inainte;Anul următor, buton;1.6;
108.0;Tab;an-inapoi;Anul anterior, buton;1.6;
110.5;Tab;an;Anul 2027, buton;1.4;
112.6;Tab;an-inainte;Anul următor, buton;1.6;
115.0;Tab;an-inapoi;Anul anterior, buton;1.6;
117.6;Tab;an;Anul 2027, buton;1.4;
120.3;Tab;an-inainte;Anul următor, buton;1.6;
123.2;Down;suma;De plată: 214 lei;1.4;
125.7;Tab;termeni;Citește termenii, buton;1.8;
128.1;Enter;descarca;Termeni, dialog. Plata se înregistrează în două zile lucrătoare. Descarcă termenii, link;6.2;
134.9;Tab;tipareste;Tipărește, link;1.3;
136.8;Tab;politica;Politica de confidențialitate, link;2.6;
140.1;Tab;descarca;Descarcă termenii, link;1.8;
142.6;Esc;descarca;;;
144.7;Tab;tipareste;Tipărește, link;1.3;
146.5;Tab;politica;Politica de confidențialitate, link;2.6;
149.8;Tab;descarca;Descarcă termenii, link;1.8;
152.2;Esc;descarca;;;
155.4;Shift+Tab;politica;Politica de confidențialitate, link;2.6;
158.9;Shift+Tab;tipareste;Tipărește, link;1.3;
161.0;Shift+Tab;descarca;Descarcă termenii, link;1.8;
163.5;Up;text-termeni;Plata se înregistrează în două zile lucrătoare.;3.4;
167.6;F6;text-termeni;;;
170.9;Tab;descarca;Descarcă termenii, link;1.8;
173.2;Tab;tipareste;Tipărește, link;1.3;
175.4;Tab;politica;Politica de confidențialitate, link;2.6;
178.8;Esc;politica;;;
183.1;Tab;descarca;Descarcă termenii, link;1.8;
199.2;Click;inchide;;;
199.6;;antet;Plata online, Primăria Dealul Ecoului, document. Antet, reper;4.4;201.8
204.0;Tab;sigla;Primăria Dealul Ecoului, link;2.2;
206.7;Tab;contrast;Contrast mărit, link;1.6;
208.5;Tab;cont;Contul meu, link;1.4;
209.1;Tab;cauta;Caută pe site, câmp de căutare;2.3;
210.1;Tab;lupa;Caută, buton;1.1;
211.5;Tab;acasa;Acasă, link;1.0;
212.8;Tab;primar;Primarul și viceprimarul, link;2.3;
215.6;Tab;consiliu;Hotărârile Consiliului Local, link;2.6;
216.8;Tab;monitor;Monitorul Oficial Local, link;2.2;
217.9;Tab;transparenta;Transparență decizională, link;2.3;
218.9;Tab;urbanism;Urbanism și amenajarea teritoriului, link;3.0;
221.1;Tab;stare-civila;Stare civilă, link;1.5;
222.0;Tab;asistenta;Asistență socială, link;1.8;
224.0;Tab;achizitii;Achiziții publice, link;1.8;
224.9;Tab;taxe;Taxe și impozite, link;1.8;
225.7;Tab;contact;Contact și program cu publicul, link;2.7;
229.0;Tab;detalii-1;Citește mai mult, link;1.8;
229.8;Tab;detalii-2;Citește mai mult, link;1.8;
230.5;Tab;detalii-3;Citește mai mult, link;1.8;
231.8;Tab;ghid;Ghidul contribuabilului, PDF, link;2.6;
233.5;Tab;taxa;Tipul taxei, casetă combinată;2.2;
234.7;Tab;rol;Număr de rol fiscal, câmp de editare;2.7;
237.7;H;pas-2;Perioada, titlu nivel 2;1.8;
239.0;H;pas-3;Confirmare, titlu nivel 2;2.0;
241.8;Tab;termeni;Citește termenii, buton;1.8;
243.0;Tab;acord;Sunt de acord cu termenii, casetă de bifat, nebifată;3.8;
247.1;Space;acord;bifată;0.7;
248.4;Tab;plateste;Plătește 214 lei, buton;1.8;
250.7;Enter;plateste;Plata a fost înregistrată. Vă mulțumim.;2.9;
