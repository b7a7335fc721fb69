page;id;role;name;level;inside;target;opens
Acasă;antet;banner;Antet;;;;
;sigla;link;Primăria Dealul Ecoului;;antet;;Acasă
;cont;link;Contul meu;;antet;;
;meniu;navigation;Meniu;;;;
;consiliu;link;Hotărârile Consiliului Local;;meniu;;
;urbanism;link;Urbanism și amenajarea teritoriului;;meniu;;
;stare-civila;link;Stare civilă;;meniu;;
;taxe;link;Taxe și impozite;;meniu;;Taxe și impozite
;contact;link;Contact și program cu publicul;;meniu;;
;continut;main;Noutăți;;;;
;titlu;heading;Bine ați venit;1;continut;;
;targ;link;Târgul de toamnă;;continut;;
;subsol;contentinfo;Subsol;;;;
;date;link;Protecția datelor;;subsol;;
Taxe și impozite;antet;banner;Antet;;;;
;sigla;link;Primăria Dealul Ecoului;;antet;;Acasă
;cont;link;Contul meu;;antet;;
;meniu;navigation;Meniu;;;;
;consiliu;link;Hotărârile Consiliului Local;;meniu;;
;urbanism;link;Urbanism și amenajarea teritoriului;;meniu;;
;stare-civila;link;Stare civilă;;meniu;;
;taxe;link;Taxe și impozite;;meniu;;Taxe și impozite
;contact;link;Contact și program cu publicul;;meniu;;
;continut;main;Taxe locale;;;;
;titlu;heading;Taxe și impozite locale;1;continut;;
;ghid;link;Ghidul contribuabilului, PDF;;continut;;
;online;heading;Plata fără drum la ghișeu;2;continut;;
;plata;link;Plătește online;;continut;;Plata online
;subsol;contentinfo;Subsol;;;;
;date;link;Protecția datelor;;subsol;;
Plata online;antet;banner;Antet;;;;
;sigla;link;Primăria Dealul Ecoului;;antet;;Acasă
;cont;link;Contul meu;;antet;;
;meniu;navigation;Meniu;;;;
;consiliu;link;Hotărârile Consiliului Local;;meniu;;
;urbanism;link;Urbanism și amenajarea teritoriului;;meniu;;
;stare-civila;link;Stare civilă;;meniu;;
;taxe;link;Taxe și impozite;;meniu;;Taxe și impozite
;contact;link;Contact și program cu publicul;;meniu;;
;continut;main;Formular de plată;;;;
;titlu;heading;Plătește impozitul online;1;continut;;
;taxa;combobox;Tipul taxei;;continut;;
;rol;textbox;Număr de rol fiscal;;continut;;
;plateste;button;Plătește 214 lei;;continut;;
;subsol;contentinfo;Subsol;;;;
;date;link;Protecția datelor;;subsol;;
