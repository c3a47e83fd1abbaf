# Builds dist/libcounterweight.a, which is all that a C++ program links, and the programs in cpp/.
CXXFLAGS = -std=c++20 -O2 -Wall -Wextra -Werror

dist/libcounterweight.a: counterweight.stet $(wildcard src/*.stet)
	stet build --lib c counterweight.stet -o dist/c
	$(CC) -O2 -c dist/c/counterweight_rt.c -o dist/counterweight_rt.o
	$(CC) -O2 -c dist/c/counterweight_try.c -o dist/counterweight_try.o
	cp dist/c/libcounterweight.a $@
	$(AR) rs $@ dist/counterweight_rt.o dist/counterweight_try.o

dist/%: cpp/%.cpp cpp/counterweight.hpp dist/libcounterweight.a
	$(CXX) $(CXXFLAGS) -isystem dist/c $< dist/libcounterweight.a -pthread -o $@

.DELETE_ON_ERROR:
