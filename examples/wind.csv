direction_deg,speed_ms
225,3.1
359,7.4
192,8.3
200,3.5
207,5.6
319,18.1
276,2.5
104,4.5
250,6.7
65,10.1
308,2.9
227,5.4
310,10.2
340,6.6
252,5.9
280,12.3
190,20.7
156,4.6
351,2.3
333,15.3
161,11.7
306,14.4
171,11.3
184,11.8
16,6.4
198,11.3
182,4.0
204,12.9
200,15.2
230,8.4
4,15.0
163,8.0
256,4.6
150,5.7
160,6.1
204,8.1
132,11.7
305,10.6
21,13.2
287,7.8
221,3.8
339,5.4
204,7.1
217,3.7
200,1.9
221,4.5
184,4.1
358,8.6
349,3.4
187,14.2
220,1.8
190,4.5
0,20.5
251,6.1
206,4.8
192,13.1
209,21.4
290,13.9
15,5.7
326,2.0
206,6.1
356,17.5
344,7.4
191,5.7
212,16.1
173,11.1
31,11.2
282,12.6
4,5.0
120,13.6
143,7.9
261,4.9
238,13.7
253,14.1
237,7.2
333,19.7
333,9.4
156,15.2
76,6.0
202,6.1
240,4.2
127,8.6
352,16.7
315,9.5
357,5.0
204,13.5
152,9.8
208,9.3
333,9.8
186,6.3
183,9.9
328,8.4
300,11.7
329,9.5
6,15.3
93,9.8
302,4.3
183,8.4
201,11.3
323,4.6
340,11.2
258,5.6
143,8.9
300,4.7
147,9.3
209,12.2
225,9.8
227,10.7
333,3.0
284,19.8
199,13.1
208,4.2
247,6.1
171,16.8
327,2.8
320,8.2
239,13.6
184,14.8
221,7.1
309,17.1
225,5.8
227,4.7
208,6.7
104,9.1
225,7.2
200,12.3
334,5.1
341,13.9
194,9.0
142,9.2
353,14.2
327,10.9
194,4.2
208,12.5
207,14.4
241,6.4
211,6.5
345,6.1
350,9.7
227,19.3
199,7.6
331,9.1
197,6.2
200,7.8
225,5.7
333,9.4
237,12.1
140,6.9
54,12.2
16,15.8
343,12.3
50,9.4
353,14.1
291,15.8
324,2.1
180,7.4
220,10.7
303,11.5
15,12.6
331,9.5
7,6.0
220,6.2
341,20.2
9,7.6
313,10.6
291,3.3
199,6.7
11,1.3
195,11.7
7,6.5
303,4.0
72,20.5
6,8.6
349,8.4
207,5.4
76,10.1
127,4.3
183,15.6
321,5.7
175,1.9
167,6.6
202,7.2
201,12.6
43,17.1
329,16.1
179,26.8
348,7.4
199,3.7
103,17.5
209,6.2
339,18.6
292,10.8
339,9.7
352,2.6
290,11.0
215,2.6
46,8.7
185,20.2
247,11.1
172,4.8
189,5.4
179,5.6
359,8.5
205,7.1
212,5.8
143,12.6
173,8.0
314,2.9
219,19.4
158,15.0
199,6.2
174,18.4
314,1.8
219,11.9
170,10.2
147,14.1
350,5.9
243,4.6
305,12.1
276,12.9
323,13.2
197,16.8
326,6.0
342,11.8
233,10.1
216,5.6
351,8.6
232,15.6
331,5.8
245,6.7
189,9.0
313,11.3
82,2.2
211,8.1
344,12.4
12,5.4
112,14.0
209,6.5
178,5.1
250,8.1
343,7.8
195,20.0
210,7.8
318,12.3
335,7.0
203,17.5
6,7.6
209,7.0
224,7.3
45,19.2
200,7.3
296,8.2
171,16.8
205,7.4
11,8.0
276,2.4
262,6.1
352,16.0
189,10.6
275,12.1
200,12.7
228,17.8
203,5.8
30,7.7
180,8.2
344,13.6
323,14.0
219,7.0
166,3.3
240,12.7
207,9.7
203,20.7
356,6.2
229,12.0
220,5.8
167,12.6
239,4.1
106,9.9
169,12.4
200,4.6
208,6.9
223,23.0
335,11.1
37,8.8
303,16.6
254,6.5
230,10.1
134,15.1
275,6.1
340,3.8
317,7.5
186,5.3
165,5.3
175,7.0
339,5.3
197,2.9
224,7.8
323,4.8
322,8.0
174,6.8
28,7.3
267,7.4
124,12.2
265,8.1
146,15.5
332,4.7
159,16.4
186,10.7
183,6.4
330,17.0
146,19.4
203,4.2
351,8.9
227,16.2
319,14.1
205,7.9
299,5.0
179,7.8
320,5.9
339,16.0
153,2.3
42,10.4
314,10.7
165,8.2
346,8.4
241,8.9
206,12.9
165,5.0
340,8.2
210,8.4
4,3.4
339,13.1
358,7.6
49,14.8
264,13.9
212,20.9
24,4.8
335,3.0
182,12.7
219,13.9
185,9.1
75,6.1
327,5.0
207,17.5
342,13.3
189,9.5
298,9.8
9,15.5
242,7.8
95,22.5
328,7.4
159,5.0
14,6.0
344,21.2
319,0.5
178,4.5
303,15.9
215,5.7
332,7.3
200,7.3
165,5.3
313,8.8
221,4.5
191,10.9
282,7.9
243,9.9
203,11.0
245,5.9
16,9.5
181,5.8
201,9.7
51,5.3
326,9.2
336,6.7
183,2.6
282,12.0
228,8.6
296,8.5
217,2.3
213,12.6
352,6.2
297,8.3
188,6.2
347,15.4
195,6.1
197,12.6
128,15.5
204,10.8
24,11.3
169,14.4
347,12.2
309,6.7
191,16.4
192,1.9
225,4.4
188,2.4
304,12.4
165,10.2
223,15.8
149,15.1
340,3.8
206,14.6
228,14.1
334,6.5
241,5.4
229,8.1
199,12.0
224,6.9
181,14.7
355,8.3
125,11.9
335,5.5
33,14.0
220,12.8
2,9.0
330,13.5
172,14.2
201,17.9
210,9.0
245,10.9
211,13.3
292,7.3
150,3.4
9,5.4
239,16.1
292,5.7
6,9.5
271,11.0
192,14.5
343,12.5
152,10.1
219,8.6
86,5.2
183,4.6
145,5.9
182,7.0
198,20.1
21,3.7
246,21.2
264,8.3
191,5.4
189,2.2
212,9.1
293,8.6
176,12.5
155,10.0
315,8.1
189,13.0
279,14.7
313,6.8
309,3.7
210,10.8
154,8.1
311,11.4
66,11.1
140,8.9
14,9.6
179,13.2
187,3.7
292,9.2
320,14.2
279,5.4
2,7.8
44,21.3
223,7.8
208,8.1
191,6.2
174,12.5
190,5.5
141,5.5
209,10.8
285,9.9
227,10.9
294,8.7
194,9.7
214,14.7
176,7.6
183,0.6
337,6.4
189,8.2
357,11.2
253,2.8
326,13.2
174,14.2
334,18.3
330,6.0
214,13.1
217,4.6
285,4.8
219,13.2
5,14.4
167,11.7
329,15.5
303,6.2
222,2.8
352,4.5
299,15.0
200,14.4
296,14.4
183,8.1
27,10.9
4,11.5
119,20.9
336,8.9
12,12.1
304,7.4
12,9.4
76,8.3
147,6.5
145,9.1
181,9.2
236,13.4
190,10.2
349,13.2
189,9.6
138,6.6
225,10.5
22,13.3
220,10.6
319,11.5
162,11.3
331,5.0
186,13.1
236,7.5
283,9.9
190,6.8
230,10.9
20,9.9
240,10.0
161,1.4
237,10.3
353,8.8
235,5.5
226,1.5
194,19.3
186,15.2
248,5.9
334,5.1
207,14.8
291,3.4
323,17.3
168,19.2
334,11.1
29,6.7
330,4.8
175,2.9
171,11.4
185,13.5
174,8.1
167,13.3
282,9.9
275,11.8
120,10.4
299,10.4
230,8.2
136,11.6
6,6.4
167,6.1
153,15.7
171,14.3
312,10.0
232,11.6
125,3.4
294,13.5
200,5.8
272,11.5
335,12.6
165,3.5
278,5.7
348,16.0
188,8.8
336,5.0
345,7.4
305,4.5
221,25.1
233,13.3
226,10.3
194,2.2
312,8.9
329,6.1
153,18.0
295,19.1
220,5.0
205,2.7
349,18.1
23,10.3
176,4.1
93,9.9
6,7.8
188,4.7
357,5.6
199,16.2
301,2.5
255,11.0
20,4.5
338,11.4
228,10.2
38,6.9
224,4.8
224,4.4
10,5.2
204,17.1
255,15.7
176,8.4
252,10.7
309,7.1
172,10.7
202,12.0
338,4.5
96,8.0
192,7.0
257,9.0
212,20.5
192,15.9
337,6.4
233,5.3
306,17.0
194,6.5
21,12.2
205,13.7
199,4.4
218,5.1
168,16.5
185,5.0
256,5.2
193,3.5
310,5.4
331,11.9
210,5.3
197,12.1
169,13.8
233,9.0
150,16.4
344,5.1
132,4.8
183,10.3
168,9.3
196,12.0
312,6.9
299,2.9
343,9.0
358,9.5
35,5.6
210,3.7
203,3.6
324,5.2
168,9.4
311,3.8
258,2.5
165,6.4
201,7.9
150,4.5
303,12.6
232,7.7
137,14.4
283,13.1
244,5.8
122,13.6
293,14.6
233,9.3
336,6.0
181,9.5
179,8.2
344,19.6
337,10.8
318,15.6
202,10.9
190,9.6
224,6.0
312,8.3
104,6.7
354,18.6
353,6.2
316,4.1
196,6.5
195,3.5
348,14.4
297,5.3
315,8.6
309,6.7
178,5.6
305,1.3
227,15.0
167,6.4
106,13.0
188,3.0
158,2.9
155,3.9
218,18.8
343,7.3
349,10.6
296,9.3
328,8.8
255,16.6
149,15.2
204,9.0
206,8.1
314,10.5
160,8.5
326,7.7
309,7.7
213,9.1
143,5.1
224,10.1
231,16.8
232,18.8
152,8.2
4,2.6
274,13.0
331,26.1
292,7.7
195,10.3
243,9.4
186,7.5
164,15.4
175,8.3
318,24.4
146,4.9
190,20.5
185,3.9
248,14.0
320,8.1
191,9.1
235,5.0
311,23.4
316,2.4
206,11.7
175,6.7
211,11.3
162,6.2
330,9.5
207,8.0
228,3.8
242,4.9
345,13.7
163,1.3
116,12.0
211,3.7
210,7.2
221,7.7
231,18.8
175,10.6
267,14.8
219,16.0
109,10.4
178,18.2
163,5.6
230,15.3
335,4.9
178,5.1
105,9.9
171,7.9
194,4.1
126,5.9
195,2.2
348,7.1
196,6.2
46,8.4
290,4.7
187,12.2
220,18.3
326,5.7
357,6.1
212,7.5
234,10.5
211,9.2
321,6.2
139,11.2
321,3.4
228,14.7
192,9.9
188,9.1
224,5.7
210,12.1
146,13.1
310,4.3
237,2.0
318,8.0
310,11.8
216,10.8
177,4.0
264,12.0
217,5.3
204,7.6
184,5.0
205,12.1
240,8.3
329,14.3
103,2.4
219,2.6
201,3.9
76,16.6
3,7.8
350,14.2
261,8.1
249,12.4
226,8.5
239,11.8
131,4.2
16,11.8
94,9.7
230,9.6
195,2.9
183,6.7
211,11.9
331,9.3
222,17.5
181,4.4
19,7.0
197,12.8
180,8.6
299,4.0
165,7.4
223,5.2
338,8.4
185,7.4
230,3.1
250,3.4
328,20.7
352,8.3
222,9.6
238,10.7
235,6.0
179,4.4
209,6.6
143,10.9
334,4.8
299,12.5
222,6.9
251,9.7
211,2.4
314,10.7
254,16.2
178,9.1
188,3.3
1,4.8
213,2.4
198,5.2
18,14.8
153,6.4
331,9.3
183,11.3
325,4.8
227,8.4
320,3.4
216,8.6
327,15.0
346,10.6
22,11.4
321,18.4
1,11.0
165,2.0
252,11.5
238,7.5
349,8.0
307,4.0
188,15.7
8,6.0
239,9.5
162,5.7
332,3.9
321,7.9
194,8.3
198,12.0
41,22.5
8,7.7
234,18.8
332,13.1
184,5.8
240,5.5
204,11.9
232,15.2
308,16.7
60,12.5
204,14.1
155,7.5
8,2.5
317,3.7
334,17.0
318,6.0
146,10.1
219,1.7
206,9.8
182,11.6
238,9.6
10,13.7
5,7.1
139,13.6
199,5.0
245,7.8
356,7.8
220,3.2
249,5.5
212,2.5
178,10.1
226,7.3
176,1.7
319,21.6
227,6.3
235,9.1
167,18.6
12,9.8
314,13.1
317,10.8
189,15.2
245,6.7
266,9.2
14,7.2
323,7.1
206,22.0
317,5.8
217,4.3
223,8.4
310,6.6
223,6.7
339,9.7
123,16.8
344,10.1
129,13.1
209,15.1
136,6.3
206,1.8
195,5.5
247,5.3
354,5.2
303,19.1
10,15.3
226,4.3
140,10.9
76,6.9
318,11.0
188,2.8
175,2.5
315,10.3
230,8.6
234,21.8
183,10.5
325,4.6
212,12.9
212,9.6
306,9.8
312,12.5
184,12.0
279,6.7
352,8.5
129,4.3
190,8.8
334,22.2
172,12.7
216,2.9
332,9.8
227,4.5
189,12.4
58,2.0
87,21.0
315,13.6
313,6.9
39,12.3
181,15.0
176,9.9
263,10.7
165,6.0
180,5.3
231,6.6
78,10.0
209,15.0
96,12.6
102,7.0
341,11.5
321,8.5
343,15.6
186,13.2
66,15.0
107,1.9
204,16.5
199,12.4
222,3.5
240,16.7
21,2.1
143,13.4
359,5.7
208,3.8
226,15.4
198,8.9
183,11.6
208,12.4
348,9.0
126,5.5
318,12.3
218,5.0
208,9.2
204,9.8
246,11.1
333,9.7
21,12.1
193,6.8
229,7.7
195,4.4
2,10.5
92,10.5
201,4.0
282,16.4
220,11.7
177,6.8
0,12.6
184,10.3
84,10.8
305,7.6
306,10.5
349,6.9
313,10.5
194,16.4
325,8.8
164,4.4
190,9.4
337,4.9
166,10.9
322,15.1
180,7.6
294,4.1
200,7.3
188,8.5
214,7.8
250,8.4
343,4.5
290,7.4
332,7.1
229,1.6
191,5.0
326,6.3
203,3.5
17,14.9
153,10.6
225,2.5
168,6.6
235,11.0
127,7.7
345,19.8
323,7.5
325,12.7
210,9.4
4,1.9
306,8.6
344,8.7
158,9.0
308,14.1
328,2.4
305,9.8
277,4.0
249,3.7
226,12.7
6,12.0
343,2.7
301,25.9
314,4.5
220,9.3
224,6.1
198,6.0
200,9.2
224,15.1
308,6.1
208,2.7
310,8.9
350,7.4
72,16.8
351,9.5
208,9.9
192,6.5
14,13.6
274,8.4
21,8.3
346,2.6
26,10.3
234,13.6
315,11.4
325,14.4
220,16.7
211,13.2
149,11.2
208,16.3
335,11.7
208,14.3
204,6.8
3,4.6
117,14.4
226,7.7
120,7.6
335,3.6
1,12.2
194,14.1
187,16.9
338,9.4
171,9.0
33,8.9
215,9.6
241,4.4
245,5.7
12,10.3
124,17.9
300,2.6
179,12.5
207,13.3
235,3.6
344,13.3
324,9.2
202,11.0
175,7.5
319,4.8
225,14.5
173,4.5
190,15.4
163,4.0
331,4.8
306,5.3
199,5.3
204,9.1
5,17.8
21,13.4
323,12.6
180,6.2
172,6.5
30,10.1
223,10.3
256,2.9
130,2.4
288,11.7
123,13.8
333,17.7
198,7.9
202,11.5
249,7.2
207,7.0
359,13.4
347,9.0
327,12.6
341,14.5
33,12.1
240,4.7
242,12.5
233,16.2
278,14.2
213,8.3
282,15.2
236,18.0
191,19.5
91,14.4
211,5.8
356,16.3
324,13.2
246,17.8
146,3.5
306,14.3
153,13.4
168,8.9
242,8.1
359,8.5
206,14.5
353,6.5
194,8.4
9,13.7
196,14.0
192,6.2
130,5.6
220,15.9
125,9.2
68,14.2
200,9.4
233,8.5
90,7.3
264,9.7
185,7.6
322,11.3
177,18.7
177,11.2
308,11.4
179,7.4
21,14.3
351,9.8
200,12.3
277,2.2
248,15.8
256,10.2
354,12.6
337,6.4
105,9.6
243,13.6
325,7.6
255,11.7
221,14.1
125,4.4
358,15.4
199,6.8
182,6.6
275,5.1
184,17.9
186,3.9
229,7.8
223,5.3
162,14.3
326,13.1
229,8.7
4,11.4
99,7.4
191,6.5
327,2.4
204,7.3
96,5.9
251,9.7
244,8.0
40,6.7
5,11.7
142,17.7
323,7.1
210,5.1
191,9.3
308,16.1
194,8.0
338,14.7
308,10.0
186,14.5
302,4.6
331,16.0
267,14.0
301,15.4
187,10.5
155,3.0
339,5.5
179,3.6
14,7.4
323,3.1
117,0.7
343,2.8
218,9.8
14,14.1
207,7.1
242,9.9
206,14.4
193,2.1
10,9.1
180,2.9
325,7.8
297,10.2
267,13.6
119,21.6
127,8.8
156,11.9
341,7.1
180,5.2
342,9.3
215,5.2
244,9.8
11,18.1
260,12.1
192,5.4
231,10.8
164,7.3
138,6.7
132,4.9
244,8.5
168,3.8
206,22.5
286,8.8
46,3.9
302,9.2
200,16.4
335,17.9
157,12.3
222,4.3
147,5.5
328,14.2
167,2.4
192,3.1
203,10.7
174,10.9
203,7.6
265,10.2
210,10.2
356,11.9
244,2.7
347,7.8
326,11.0
312,8.7
234,2.9
178,21.7
159,14.0
358,12.5
268,13.6
246,2.6
219,11.4
230,16.8
191,4.6
201,19.9
318,5.1
59,9.2
214,16.6
139,14.7
343,10.6
303,13.5
236,6.5
213,1.1
16,13.8
337,4.1
337,3.9
197,7.3
231,12.3
305,3.7
183,4.5
10,20.5
2,3.2
186,9.3
298,7.9
297,12.3
329,14.3
285,2.1
346,15.4
174,17.8
194,6.6
178,6.9
121,11.1
274,14.3
271,6.3
230,8.0
208,16.8
262,13.0
320,13.4
7,6.8
359,7.4
344,9.5
327,9.6
147,16.6
341,5.5
197,16.3
197,22.3
247,8.3
315,12.7
154,6.1
193,6.1
232,10.2
314,10.3
327,3.0
210,7.4
227,19.6
349,6.3
64,3.7
161,8.4
351,3.6
123,14.2
210,14.8
241,6.3
181,5.1
57,11.2
322,4.4
184,21.0
178,5.6
168,1.5
47,19.1
197,13.3
184,7.4
344,13.5
215,7.6
81,5.2
179,10.9
346,15.2
171,5.8
151,8.3
154,3.6
212,8.8
204,4.0
232,7.4
359,3.1
185,12.5
14,14.8
144,17.9
331,15.0
218,3.4
230,12.3
185,8.5
212,7.4
243,21.3
332,11.1
333,1.9
328,5.8
299,10.4
358,18.0
6,14.8
216,5.7
321,16.1
202,8.3
208,5.2
279,7.9
300,1.3
84,8.8
358,22.8
321,5.5
73,28.7
339,6.9
276,7.1
354,4.7
0,10.5
204,8.5
327,5.8
184,18.9
224,10.1
20,5.8
228,10.2
286,11.2
344,6.2
147,2.7
37,1.6
234,6.5
313,8.1
356,11.1
293,4.0
178,13.6
346,5.2
167,16.0
346,6.0
242,7.4
326,12.5
321,8.7
331,8.8
327,11.9
357,13.3
269,8.2
75,8.0
324,5.7
307,12.9
234,5.6
199,4.3
208,8.1
138,10.1
165,11.9
216,1.6
356,4.7
250,14.3
320,10.8
346,12.9
196,6.0
216,14.6
212,5.3
153,6.3
190,0.8
199,5.7
197,12.0
7,4.0
349,4.5
174,8.1
327,6.1
215,3.5
337,11.7
213,7.1
291,5.1
202,2.7
190,12.1
172,13.5
34,10.2
186,13.4
148,3.6
317,5.2
325,3.8
