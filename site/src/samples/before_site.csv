id;role;name;level;inside;target
antet;banner;Antet;;;
sigla;link;Primăria Dealul Ecoului;;antet;
contrast;link;Contrast mărit;;antet;
cont;link;Contul meu;;antet;
cauta;searchbox;Caută pe site;;antet;
lupa;button;Caută;;antet;
meniu;navigation;Meniu;;;
acasa;link;Acasă;;meniu;
primar;link;Primarul și viceprimarul;;meniu;
consiliu;link;Hotărârile Consiliului Local;;meniu;
monitor;link;Monitorul Oficial Local;;meniu;
transparenta;link;Transparență decizională;;meniu;
urbanism;link;Urbanism și amenajarea teritoriului;;meniu;
stare-civila;link;Stare civilă;;meniu;
asistenta;link;Asistență socială;;meniu;
achizitii;link;Achiziții publice;;meniu;
taxe;link;Taxe și impozite;;meniu;
contact;link;Contact și program cu publicul;;meniu;
anunturi;complementary;Anunțuri;;;
anunt-1;heading;Se oprește apa pe strada Morii;3;anunturi;
detalii-1;link;Citește mai mult;;anunturi;
anunt-2;heading;Târgul de toamnă;3;anunturi;
detalii-2;link;Citește mai mult;;anunturi;
anunt-3;heading;Colectarea deșeurilor voluminoase;3;anunturi;
detalii-3;link;Citește mai mult;;anunturi;
continut;main;Plata online;;;
titlu;heading;Plătește impozitul online;1;continut;
intro;text;Până la 31 martie primiți o bonificație de 10%.;;continut;
ghid;link;Ghidul contribuabilului, PDF;;continut;
pas-1;heading;Ce plătiți;2;continut;
taxa;combobox;Tipul taxei;;continut;
rol;textbox;Număr de rol fiscal;;continut;
pas-2;heading;Perioada;2;continut;
an-inapoi;button;Anul anterior;;continut;
an;button;Anul 2027;;continut;
an-inainte;button;Anul următor;;continut;
suma;text;De plată: 214 lei;;continut;
pas-3;heading;Confirmare;2;continut;
termeni;button;Citește termenii;;continut;descarca
acord;checkbox;Sunt de acord cu termenii;;continut;
plateste;button;Plătește 214 lei;;continut;
subsol;contentinfo;Subsol;;;
harta;link;Harta site-ului;;subsol;
date;link;Protecția datelor;;subsol;
accesibilitate;link;Declarație de accesibilitate;;subsol;
fereastra;dialog;Termeni;;;
text-termeni;text;Plata se înregistrează în două zile lucrătoare.;;fereastra;
descarca;link;Descarcă termenii;;fereastra;
tipareste;link;Tipărește;;fereastra;
politica;link;Politica de confidențialitate;;fereastra;
inchide;image;close.png;;fereastra;
