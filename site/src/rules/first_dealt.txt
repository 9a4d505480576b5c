2B-1 | A 219 133% G | B 199 133% spike(F,C>2500000) | C 139 83% cheaper(D,G) | D 209 steady(209) | E 289 133% I | F 239 159% A | G 249 99% F | H 209 121% B | I 189 87% F | fix A 100% C | par 15
2B-2 | A 149 133% D | B 279 103% crash(E,I<10) | C 269 83% F | D 279 141% H | E 299 149% D | F 269 steady(269) | G 199 97% A | H 299 97% E | I 289 113% cheaper(E,C) | fix D 100% C | par 16
2B-3 | A 159 113% D | B 229 99% A | C 189 121% cheaper(A,I) | D 259 151% I | E 269 83% crash(F,C<25) | F 139 steady(139) | G 279 89% D | H 159 83% F | I 159 151% G | fix D 100% E | par 15
2B-4 | A 269 103% H | B 179 133% G | C 229 steady(229) | D 219 153% F | E 129 97% G | F 179 97% G | G 199 149% D | H 209 93% cheaper(E,C) | I 149 109% spike(H,B>500000) | fix D 100% A | par 15
2B-5 | A 289 159% F | B 259 99% I | C 269 93% cheaper(B,D) | D 219 steady(219) | E 289 103% crash(G,F<50) | F 129 141% I | G 279 113% I | H 289 99% D | I 179 99% A | fix A 100% C | par 16
2B-6 | A 279 141% cheaper(I,F) | B 219 141% D | C 189 steady(189) | D 189 97% H | E 249 83% C | F 279 93% H | G 259 159% F | H 159 147% G | I 219 99% spike(E,F>100000) | fix F 100% C | par 15
2B-7 | A 159 127% F | B 129 steady(129) | C 149 83% spike(D,B>500000) | D 149 87% G | E 169 97% cheaper(I,B) | F 259 99% G | G 279 153% A | H 229 121% G | I 279 109% F | fix A 100% B | par 15
2B-8 | A 149 121% cheaper(G,D) | B 179 121% spike(G,A>50000) | C 159 89% A | D 129 153% I | E 229 83% H | F 219 151% D | G 129 steady(129) | H 279 133% I | I 299 89% F | fix D 100% A | par 15
2B-9 | A 189 113% crash(H,G<50) | B 199 97% G | C 289 157% D | D 139 143% H | E 299 91% H | F 269 113% C | G 269 87% cheaper(I,H) | H 139 89% C | I 299 steady(299) | fix C 100% B | par 16
2B-10 | A 149 93% B | B 129 141% D | C 299 113% crash(D,A<25) | D 199 147% F | E 229 steady(229) | F 219 91% B | G 149 121% cheaper(C,F) | H 279 91% E | I 239 141% B | fix B 100% E | par 15
2B-11 | A 129 133% B | B 149 97% spike(E,C>500000) | C 219 133% H | D 169 149% F | E 219 103% C | F 179 93% H | G 169 141% cheaper(E,I) | H 169 149% D | I 169 steady(169) | fix D 100% G | par 15
2B-12 | A 249 steady(249) | B 129 99% cheaper(A,I) | C 239 89% F | D 229 113% H | E 259 131% G | F 169 93% E | G 229 159% F | H 219 87% F | I 139 91% crash(E,F<25) | fix E 100% A | par 16
2B-13 | A 179 153% B | B 229 143% G | C 219 steady(219) | D 139 93% cheaper(E,G) | E 299 87% spike(F,A>100000) | F 229 89% C | G 189 97% A | H 239 113% C | I 249 141% H | fix A 100% C | par 15
2B-14 | A 259 97% spike(H,C>2500000) | B 129 97% C | C 169 157% D | D 279 137% B | E 259 91% cheaper(G,D) | F 269 141% A | G 279 steady(279) | H 259 141% D | I 249 99% D | fix B 100% E | par 15
2B-15 | A 289 141% G | B 229 83% D | C 149 steady(149) | D 159 121% spike(C,E>500000) | E 149 93% A | F 239 109% A | G 159 153% E | H 199 93% C | I 219 83% cheaper(G,C) | fix A 100% C | par 15
2B-16 | A 189 steady(189) | B 179 99% I | C 259 157% H | D 279 137% C | E 269 121% cheaper(H,A) | F 149 133% H | G 199 99% spike(F,H>500000) | H 169 89% D | I 199 103% E | fix C 100% A | par 15
2B-17 | A 269 83% B | B 279 99% F | C 139 103% B | D 139 89% crash(G,E<25) | E 279 97% cheaper(I,G) | F 279 137% H | G 289 steady(289) | H 299 151% B | I 199 133% B | fix B 100% D | par 16
2B-18 | A 279 steady(279) | B 159 97% H | C 269 139% D | D 259 153% G | E 169 99% cheaper(H,A) | F 279 141% spike(C,E>2500000) | G 249 91% C | H 279 141% A | I 149 87% G | fix C 100% A | par 14
2B-19 | A 199 93% F | B 239 87% G | C 219 121% crash(E,H<50) | D 129 147% G | E 129 93% D | F 199 steady(199) | G 139 147% E | H 249 109% A | I 189 97% cheaper(G,E) | fix D 100% A | par 14
2B-20 | A 169 93% G | B 259 141% crash(D,I<10) | C 249 87% F | D 169 143% E | E 129 137% G | F 279 93% cheaper(I,D) | G 179 99% D | H 239 87% I | I 219 steady(219) | fix D 100% C | par 15
HB-1 | A 149 113% cheaper(C,D) | B 289 97% H | C 189 133% D | D 269 137% B | E 129 steady(129) | F 189 99% dearer(C,I) | G 139 91% crash(E,A<50) | H 169 133% C | I 249 87% cheaper(F,A) | fix B 100% E | par 16
HB-2 | A 269 93% D | B 199 87% crash(H,G<50) | C 229 159% I | D 219 139% C | E 219 103% cheaper(D,B) | F 199 97% dearer(G,A) | G 209 89% cheaper(I,E) | H 259 steady(259) | I 179 127% A | fix A 100% B | par 18
HB-3 | A 239 steady(239) | B 209 91% G | C 139 99% dearer(D,I) | D 259 133% B | E 219 153% D | F 299 99% cheaper(G,A) | G 249 151% E | H 299 141% crash(G,I<10) | I 149 141% cheaper(C,H) | fix B 100% A | par 18
HB-4 | A 259 83% crash(I,D<10) | B 179 151% G | C 229 steady(229) | D 269 143% B | E 199 121% dearer(D,A) | F 219 89% cheaper(A,E) | G 199 97% H | H 189 131% D | I 289 121% cheaper(F,B) | fix B 100% A | par 17
HB-5 | A 209 121% cheaper(D,I) | B 259 97% cheaper(H,C) | C 239 89% spike(B,G>2500000) | D 289 157% G | E 279 133% dearer(H,I) | F 259 151% D | G 169 91% I | H 129 steady(129) | I 239 141% F | fix D 100% B | par 15
HB-6 | A 299 93% dearer(G,H) | B 289 91% cheaper(C,I) | C 199 97% H | D 269 109% cheaper(F,G) | E 129 143% C | F 299 steady(299) | G 199 109% crash(E,A<50) | H 219 147% I | I 139 143% E | fix C 100% D | par 16
HB-7 | A 269 149% C | B 239 153% A | C 209 97% H | D 259 89% cheaper(I,G) | E 299 113% dearer(D,F) | F 129 steady(129) | G 189 113% spike(A,B>2500000) | H 229 143% B | I 179 91% cheaper(A,E) | fix A 100% D | par 17
HB-8 | A 129 151% I | B 179 133% dearer(E,G) | C 249 133% E | D 259 109% cheaper(G,H) | E 229 131% A | F 299 109% spike(E,D>2500000) | G 289 121% cheaper(I,D) | H 219 steady(219) | I 209 93% C | fix A 100% D | par 17
HB-9 | A 289 83% dearer(I,E) | B 299 93% spike(C,E>2500000) | C 189 151% E | D 149 131% G | E 189 93% D | F 249 109% cheaper(I,G) | G 219 147% C | H 289 steady(289) | I 259 87% cheaper(F,B) | fix C 100% F | par 17
HB-10 | A 259 147% D | B 299 121% spike(I,A>100000) | C 229 91% A | D 269 139% E | E 289 131% C | F 209 97% cheaper(G,C) | G 249 91% dearer(F,C) | H 219 141% cheaper(I,G) | I 139 steady(139) | fix A 100% H | par 16
HB-11 | A 199 steady(199) | B 189 113% dearer(C,H) | C 229 97% crash(A,B<10) | D 129 157% F | E 209 99% cheaper(G,F) | F 149 143% H | G 189 147% D | H 179 99% G | I 129 97% cheaper(E,B) | fix D 100% A | par 15
HB-12 | A 239 109% cheaper(C,E) | B 219 131% H | C 209 steady(209) | D 269 121% dearer(E,B) | E 279 93% cheaper(A,H) | F 169 91% B | G 209 151% F | H 239 151% G | I 199 103% spike(E,D>2500000) | fix B 100% A | par 17
HB-13 | A 169 steady(169) | B 129 89% D | C 299 141% H | D 209 137% C | E 199 97% cheaper(F,C) | F 249 89% cheaper(A,G) | G 189 97% crash(F,B<10) | H 289 143% B | I 209 97% dearer(D,B) | fix B 100% A | par 18
HB-14 | A 129 141% cheaper(I,E) | B 259 153% E | C 269 103% cheaper(B,G) | D 249 93% B | E 189 143% H | F 179 93% crash(C,A<50) | G 139 93% dearer(C,D) | H 259 139% D | I 279 steady(279) | fix B 100% A | par 18
HB-15 | A 209 99% dearer(G,D) | B 279 109% cheaper(H,D) | C 199 91% H | D 269 89% cheaper(B,G) | E 299 121% spike(C,I>500000) | F 249 steady(249) | G 289 159% C | H 289 157% I | I 229 139% G | fix C 100% B | par 18
HB-16 | A 239 141% D | B 169 109% spike(E,F>50000) | C 219 91% dearer(D,B) | D 159 131% H | E 199 steady(199) | F 259 87% cheaper(E,G) | G 179 91% cheaper(I,C) | H 269 89% I | I 259 149% A | fix A 100% B | par 17
HB-17 | A 279 steady(279) | B 169 89% dearer(I,E) | C 149 93% D | D 179 153% H | E 189 87% cheaper(H,B) | F 219 131% C | G 169 83% crash(H,A<50) | H 239 143% F | I 299 121% cheaper(D,E) | fix C 100% A | par 18
HB-18 | A 229 89% G | B 279 97% dearer(I,F) | C 259 93% cheaper(F,B) | D 239 127% A | E 229 93% spike(A,F>50000) | F 299 103% cheaper(A,C) | G 289 149% I | H 259 steady(259) | I 169 151% D | fix A 100% C | par 17
HB-19 | A 279 97% spike(E,C>500000) | B 219 151% I | C 179 147% B | D 139 87% cheaper(C,F) | E 289 109% cheaper(I,A) | F 279 steady(279) | G 139 91% C | H 129 103% dearer(F,D) | I 179 137% G | fix B 100% D | par 17
HB-20 | A 159 127% G | B 249 97% I | C 149 91% cheaper(E,H) | D 159 121% spike(G,F>500000) | E 259 83% dearer(G,C) | F 159 steady(159) | G 189 141% B | H 229 113% cheaper(C,A) | I 139 137% A | fix A 100% C | par 17
4H-1 | A 289 91% spike(D,G>500000) | B 289 97% C | C 269 157% G | D 219 99% dearer(H,I) | E 209 87% crash(F,G<50) | F 269 149% A | G 199 131% dearer(B,F) | H 199 steady(199) | I 169 113% cheaper(B,H) | fix G 100% D | par 16
4H-2 | A 279 steady(279) | B 299 149% dearer(D,F) | C 179 97% cheaper(I,H) | D 169 97% H | E 169 121% crash(A,C<25) | F 159 149% I | G 289 89% dearer(A,D) | H 139 143% B | I 259 97% spike(E,B>500000) | fix B 100% A | par 16
4H-3 | A 299 steady(299) | B 149 121% cheaper(A,D) | C 219 157% G | D 249 147% H | E 229 93% dearer(G,A) | F 289 93% C | G 159 143% dearer(F,D) | H 199 89% spike(B,G>500000) | I 189 109% crash(G,F<50) | fix G 100% A | par 16
4H-4 | A 299 89% dearer(H,E) | B 249 141% crash(F,I<25) | C 229 91% spike(B,I>2500000) | D 159 153% C | E 199 121% cheaper(G,F) | F 299 steady(299) | G 159 153% I | H 289 91% G | I 289 147% dearer(H,D) | fix I 100% B | par 16
4H-5 | A 279 137% dearer(G,B) | B 169 157% I | C 209 93% cheaper(B,F) | D 129 steady(129) | E 259 91% dearer(F,H) | F 199 93% crash(D,A<10) | G 229 97% H | H 299 151% A | I 189 97% spike(F,A>2500000) | fix A 100% C | par 15
4H-6 | A 229 141% dearer(C,G) | B 269 89% spike(C,E>2500000) | C 249 steady(249) | D 139 157% E | E 259 147% dearer(G,I) | F 219 99% crash(I,B<10) | G 239 97% D | H 129 97% cheaper(C,E) | I 129 151% B | fix E 100% C | par 16
4H-7 | A 259 97% spike(I,C>500000) | B 249 103% dearer(D,E) | C 269 151% dearer(E,F) | D 249 113% cheaper(B,A) | E 219 93% H | F 179 127% A | G 189 87% crash(I,H<10) | H 299 159% C | I 129 steady(129) | fix C 100% G | par 16
4H-8 | A 209 93% D | B 169 steady(169) | C 189 97% cheaper(H,A) | D 129 151% I | E 219 93% spike(G,I>100000) | F 239 133% crash(B,E<50) | G 299 113% dearer(C,F) | H 279 133% E | I 289 147% dearer(A,H) | fix I 100% B | par 16
4H-9 | A 179 steady(179) | B 259 91% C | C 229 159% D | D 229 147% dearer(B,I) | E 139 93% crash(D,I<50) | F 249 113% cheaper(A,H) | G 169 109% dearer(A,H) | H 249 93% spike(F,D>50000) | I 209 143% H | fix D 100% A | par 16
4H-10 | A 219 93% C | B 179 93% spike(F,H>50000) | C 219 149% H | D 139 97% crash(F,H<25) | E 189 131% B | F 229 steady(229) | G 149 83% cheaper(E,H) | H 189 157% dearer(A,E) | I 199 99% dearer(C,B) | fix H 100% D | par 14
4H-11 | A 289 103% dearer(H,I) | B 169 137% C | C 129 97% spike(H,I>100000) | D 169 141% I | E 199 89% crash(C,G<50) | F 259 91% D | G 149 99% cheaper(B,H) | H 199 steady(199) | I 249 149% dearer(F,B) | fix I 100% G | par 15
4H-12 | A 169 103% crash(H,C<50) | B 229 139% dearer(F,E) | C 209 133% dearer(E,D) | D 129 steady(129) | E 289 159% G | F 189 97% I | G 279 93% spike(H,B>100000) | H 139 99% cheaper(B,A) | I 179 143% B | fix B 100% A | par 16
4H-13 | A 229 87% crash(H,E<50) | B 269 149% dearer(E,G) | C 249 91% spike(F,B>500000) | D 289 83% dearer(I,F) | E 229 93% I | F 229 97% cheaper(A,C) | G 129 131% C | H 139 steady(139) | I 289 137% B | fix B 100% A | par 16
4H-14 | A 259 139% dearer(I,G) | B 229 83% dearer(I,E) | C 199 93% spike(D,A>50000) | D 139 steady(139) | E 199 93% crash(G,B<50) | F 179 137% A | G 159 157% C | H 139 91% cheaper(D,G) | I 149 99% F | fix A 100% D | par 15
4H-15 | A 149 151% dearer(I,D) | B 189 91% spike(E,A>100000) | C 159 87% cheaper(G,E) | D 139 139% B | E 189 steady(189) | F 259 93% dearer(E,C) | G 139 87% crash(D,I<10) | H 259 137% A | I 159 99% H | fix A 100% C | par 16
4H-16 | A 169 steady(169) | B 239 93% dearer(G,F) | C 269 147% H | D 159 149% I | E 289 109% cheaper(A,D) | F 269 83% crash(D,G<50) | G 249 97% D | H 239 99% spike(A,I>100000) | I 289 159% dearer(G,C) | fix I 100% A | par 16
4H-17 | A 239 87% crash(I,B<10) | B 159 103% cheaper(D,H) | C 139 147% D | D 279 133% dearer(F,E) | E 299 137% G | F 249 99% C | G 249 89% spike(A,D>100000) | H 239 89% dearer(A,B) | I 259 steady(259) | fix D 100% A | par 16
4H-18 | A 169 steady(169) | B 139 149% I | C 179 121% crash(D,E<50) | D 299 137% dearer(H,B) | E 269 113% cheaper(F,A) | F 219 153% D | G 129 83% dearer(E,A) | H 249 89% F | I 219 99% spike(E,D>2500000) | fix D 100% A | par 16
4H-19 | A 299 149% F | B 149 149% G | C 239 133% crash(D,E<50) | D 199 89% B | E 239 99% dearer(D,A) | F 149 89% spike(H,G>500000) | G 279 157% dearer(D,A) | H 169 87% cheaper(I,B) | I 219 steady(219) | fix G 100% H | par 16
4H-20 | A 299 159% F | B 239 89% spike(I,F>2500000) | C 299 93% A | D 199 109% dearer(B,E) | E 149 87% cheaper(H,G) | F 269 141% dearer(C,G) | G 279 131% B | H 209 109% crash(I,F<25) | I 289 steady(289) | fix F 100% E | par 16
