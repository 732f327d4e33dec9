# Firefighter I: Week 3 Quiz

// A sample with giveaways left in. Try to bring the guesser down to luck.

1. A wooden door can be forced with an
A. pike pole
*B. axe
C. hose strap
D. salvage cover

2. What is the main purpose of vertical ventilation?
A. To light the attic
B. To find victims
*C. To ventilate heat and smoke through the roof so that crews can advance
D. To cool the walls

3. Which tool has a fork, an adze and a pick?
A. Spanner wrench
*B. Halligan bar
C. Rubbish hook
D. Bolt cutters

4. Before entering a smoky building, you should:
A. always break every window
B. never wait for a partner
*C. usually check in first
D. only use the front door

5. While you drive the fork of a Halligan bar, where does your partner stand?
*A. Beside you
B. Behind you
C. On the stairs
D. At the engine

6. Which of these can warn of a flashover?
A. Rollover
B. Rising heat
C. Dense, dark smoke
*D. All of the above

7. A smooth-bore handline nozzle runs at about:
A. 25 psi
*B. 50 psi
C. 80 psi
D. 200 psi

8. Burning gasoline is which kind of fire?
A. Class A
*B. Class B
C. Class C
D. Class D

9. Which knots can hoist a tool?
A. Clove hitch
B. Granny knot
C. Figure eight
*D. Both A and C

10. Heat that travels along a steel beam moves by:
*A. conduction
B. convection
C. radiation
D. heat exchange in the surrounding air
